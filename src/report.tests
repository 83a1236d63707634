import random
import ./garages
import ./model { Garage, Reading, Tally, hundredth, no_gain }
import ./model_sheet { job_for, nanometers }
import ./sheet

fn report_for(lines: Str) -> Text { write(Plan(sheet.read("clearance c 0.10-0.20mm\n{lines}"))) }

test "the swap list says where each shim comes from, in the units that it was entered in" {
  expect report_for("""
    valve a c shim 2.75mm go 0.05mm no-go 0.08mm
    valve b c shim 2.68mm go 0.008in no-go 0.009in
    valve c c shim 2.00mm go 0.13mm no-go 0.15mm
    valve d c shim 2.60mm go 0.05mm no-go 0.08mm
    spares 0.1+-0.0002in
    """)
    == """
      Swap list: 3 of 4 valves
        Valve  Gap now        Take out  Put in         From     Gap after
        a      0.05-0.08mm    2.75mm    2.68mm         valve b  0.12-0.15mm
        b      0.008-0.009in  2.68mm    2.75mm         valve a  0.0052-0.0063in
        d      0.05-0.08mm    2.60mm    0.1+-0.0002in  spares   0.10492-0.14508mm
        Leave alone: c

      Shopping list: nothing to buy

      Measure again: nothing

      """
}

test "the shopping list counts each size, thinnest first" {
  expect report_for("""
    valve a c shim 2.75mm go 0.05mm no-go 0.08mm
    valve b c shim 2.25mm go 0.05mm no-go 0.08mm
    valve c c shim 2.75mm go 0.05mm no-go 0.08mm
    """)
    .ends_with("""
      Shopping list: 3 shims
        1 x 2.15mm for b
        2 x 2.65mm for a, c
        This assumes steps of 0.05mm. Add a shop line to the sheet for other sizes.

      Measure again: nothing

      """)
}

test "a shim is only called unsold with a word about the sizes that were assumed" {
  printed = report_for("valve a c shim 2.76mm go 0.01mm no-go 0.10mm")
  expect printed.contains("it needs a shim of 2.66-2.67mm, which isn't sold or free")
  expect printed.contains("Shopping list: nothing to buy\n  This assumes steps of 0.05mm.")
}

test "if another shop would change the report, it says what it assumed, unless the sheet has one" {
  var changed_count = 0
  for seed in 0..300 {
    garage = garages.mixed_garage(u64(seed), 1 + seed % 3)
    told = write(Plan(job_for(garage)))
    guessed = write(Plan(job_for(Garage { ..garage, shop: [] })))
    expect not told.contains("This assumes")
    if guessed != told {
      expect guessed.contains("This assumes steps of 0.05mm.")
      changed_count += 1
    }
  }

  expect changed_count > 100
}

test "a shop's sizes are given in its own unit" {
  expect report_for("valve a c shim 2.75mm go 0.05mm no-go 0.08mm\nshop 0.085-0.110in step 0.001in")
    .ends_with("Shopping list: 1 shim\n  1 x 0.105in for a\n\nMeasure again: nothing\n")
}

test "a size that's sold in two grades says when it has to be the finer one" {
  expect report_for("""
    valve a c shim 2.75mm go 0.05mm no-go 0.09mm
    valve b c shim 2.75mm go 0.04mm no-go 0.06mm
    shop 2-3mm step 0.05mm within 0.04mm
    shop 2-3mm step 0.05mm within 0.005mm
    """)
    == """
      Swap list: 2 of 2 valves
        Valve  Gap now      Take out  Put in                 From  Gap after
        a      0.05-0.09mm  2.75mm    2.65mm within 0.005mm  shop  0.145-0.195mm
        b      0.04-0.06mm  2.75mm    2.65mm                 shop  0.10-0.20mm

      Shopping list: 2 shims
        1 x 2.65mm within 0.005mm for a
        1 x 2.65mm for b

      Measure again: nothing

      """
}

test "a grade is never rounded, and is only named if that very size has a rougher one" {
  (rough_line, line) = each(
    ("0.085-0.110in step 0.005in", "1 x 0.105in within 0.005mm for a"),
    ("0.085-0.110in step 0.003in", "1 x 0.105in for a"),
    ("0.085-0.100in step 0.005in", "1 x 0.105in for a"),
    ("0.110-0.120in step 0.005in", "1 x 0.105in for a"),
  )

  expect report_for("""
    valve a c shim 2.75mm go 0.05mm no-go 0.08mm
    shop 0.085-0.110in step 0.001in within 0.005mm
    shop {rough_line} within 0.04mm
    """)
    .contains(line)
}

test "each unsolved valve has its reason" {
  expect report_for("""
    valve a c shim 2.75mm go 0.05mm
    valve b c shim 2.75mm go 0.25mm no-go 0.40mm
    valve c c shim 0.05mm go 0.01mm no-go 0.02mm
    valve d c shim 0.15mm go 0.01mm no-go 0.02mm
    valve e c shim 0.080in go 0.05mm no-go 0.08mm
    shop 3.5-4mm step 0.05mm
    """)
    .contains("""
      NOT SOLVED: 5 valves, left with the same shim
        a: the gauges don't give a range for its gap
        b: a gap of 0.25-0.40mm with a shim of 2.75mm is too uncertain for any swap
        c: its gap is 0.01-0.02mm, and no shim is thin enough
        d: its gap is 0.01-0.02mm, and it needs a shim of 0.00-0.06mm, which isn't sold or free
        e: its gap is 0.05-0.08mm, and it needs a shim of 0.0753-0.0780in, which isn't sold or free

      """)
}

test "an unread valve is unsolved for its gauges if they give no range, and else for its shim" {
  expect report_for("""
    valve a c shim ? go 0.05mm
    valve b c shim ? go 0.25mm no-go 0.40mm
    valve c c shim ? go 0.002in no-go 0.003in
    valve d c shim ? go 0.10mm no-go 0.20mm
    """)
    .contains("""
      NOT SOLVED: 3 valves, left with the same shim
        a: the gauges don't give a range for its gap
        b: its gap is 0.25-0.40mm, and its shim hasn't been read
        c: its gap is 0.002-0.003in, and its shim hasn't been read

      """)
}

test "each gap that's worth measuring again has its reason" {
  expect report_for("""
    valve a c shim 1.25mm no-go 0.05mm
    valve b c shim 1.50mm go 0.05mm
    valve c c shim 1.75mm go 0.005in no-go 0.127mm
    valve d c shim 2.00mm go 0.25mm no-go 0.40mm
    valve e c shim 2.50mm go 0.003in no-go 0.005in
    valve f c shim 3.00mm go 0.08mm no-go 0.13mm
    valve g c shim 3.50mm go 0.13mm no-go 0.15mm
    spares 2.95mm
    """)
    .ends_with("""
      Measure again, before you swap or buy:
        a: no gauge went in. If not even the thinnest does, measure with a thinner shim
        b: try thicker gauges until one doesn't go in
        c: a gauge went in, and one that's no thicker didn't
        d: a reading within 0.25-0.35mm would solve 1 more valve
        e: a reading within 0.004-0.005in would save 1 purchase
        f: a reading within 0.10-0.13mm would save 1 swap

      """)
}

test "an unread valve whose gap is wider than its clearance has to be narrowed first" {
  expect report_for("""
    clearance inch 0.004-0.008in
    valve a c shim ? go 0.05mm no-go 0.16mm
    valve b c shim ? go 0.30mm no-go 0.50mm
    valve c inch shim ? go 0.05mm no-go 0.16mm
    valve d c shim ? go 0.05mm no-go 0.15mm
    valve e c shim ? go 0.30mm no-go 0.40mm
    valve f c shim ? go 0.05mm
    """)
    .contains("""
      Measure again, before you swap or buy:
        a: get its gauges within 0.10mm of each other before you pull its shim
        b: get its gauges within 0.10mm of each other before you pull its shim
        c: get its gauges within 0.004in of each other before you pull its shim
        d: a reading within 0.10-0.15mm would solve 1 more valve
        e: measure it as closely as you can before you pull its shim, or the shop may have no size for it
        f: try thicker gauges until one doesn't go in

      """)
}

test "a sliver that would also save a swap doesn't hide a wide reading that saves the purchase" {
  // The spare suits a gap from 0.06mm up. The valve's own shim only suits 0.1000-0.1016mm.
  expect report_for("valve a c shim 2.75mm go 0.002in no-go 0.004in\nspares 2.71mm")
    .ends_with("  a: a reading within 0.0024-0.0040in would save 1 purchase\n")
}

test "a change is in the clearance's unit, or in millimeters if rounding would leave nothing" {
  expect report_for("""
    clearance inch 0.004-0.008in
    valve a inch shim ? go 0.05mm no-go 0.08mm
    valve b inch shim ? go 0.25mm no-go 0.351mm
    valve c c shim ? go 0.009in no-go 0.010in
    valve d c shim 2.75mm go 0.05mm no-go 0.08mm
    """)
    .ends_with("""
      Pull and read, once the gaps are measured:
        a: it needs a shim that's 0.0021-0.0048in thinner
        b: it needs a shim that's 0.1478-0.1484mm thicker
        c: it needs a shim that's 0.0540-0.1286mm thicker

      """)
}

test "an unread scrap shim is unsolved, and is pulled even if its gap is in tolerance" {
  expect report_for("""
    clearance inch 0.004-0.008in
    valve a c shim ? scrap go 0.12mm no-go 0.17mm
    valve b c shim ? scrap go 0.10mm no-go 0.15mm
    valve c c shim ? scrap go 0.15mm no-go 0.20mm
    valve d c shim ? scrap go 0.10mm no-go 0.20mm
    valve e c shim ? scrap go 0.08mm no-go 0.13mm
    valve f c shim ? scrap go 0.08mm no-go 0.20mm
    valve g inch shim ? scrap go 0.13mm no-go 0.15mm
    shop 2-3mm step 0.05mm
    """)
    == """
      Swap list: nothing to swap

      Shopping list: nothing to buy
        Not final: read the shims listed below first.

      NOT SOLVED: 7 valves, left with the same shim
        a: its gap is 0.12-0.17mm, and its shim hasn't been read. The shim in it is scrap
        b: its gap is 0.10-0.15mm, and its shim hasn't been read. The shim in it is scrap
        c: its gap is 0.15-0.20mm, and its shim hasn't been read. The shim in it is scrap
        d: its gap is 0.10-0.20mm, and its shim hasn't been read. The shim in it is scrap
        e: its gap is 0.08-0.13mm, and its shim hasn't been read. The shim in it is scrap
        f: its gap is 0.08-0.20mm, and its shim hasn't been read. The shim in it is scrap
        g: its gap is 0.13-0.15mm, and its shim hasn't been read. The shim in it is scrap

      Measure again, before you swap or buy:
        d: measure it as closely as you can before you pull its shim, or the shop may have no size for it
        f: get its gauges within 0.10mm of each other before you pull its shim

      Pull and read, once the gaps are measured:
        a: it needs a shim that's 0.00-0.03mm thinner or 0.00-0.02mm thicker
        b: it needs a shim that's 0.00-0.05mm thinner
        c: it needs a shim that's 0.00-0.05mm thicker
        d: it needs a shim that's 0.00mm thicker
        e: it needs a shim that's 0.02-0.07mm thinner
        g: it needs a shim that's 0.000-0.002in thinner or 0.0000-0.0011in thicker

      """
}

test "the shopping list waits for the gaps if there's no shim to pull yet" {
  printed = report_for("valve a c shim ? {each("go 0.05mm", "go 0.05mm no-go 0.16mm")}")
  expect printed.ends_with("\n\nPull and read: nothing\n")
  expect printed.contains("  Not final: measure the gaps listed below first.\n\nNOT SOLVED")
}

// The lines of one list, without its title.
fn section(printed: Str, title: Str) -> List<Text> {
  part = printed.split_text("\n\n").first_where(part => part.starts_with(title)) else return []
  part.lines()[1..].map(line => copy line)
}

// What one list says after a drawn valve's name.
fn line_for(printed: Str, title: Str, at: Size) -> Text? {
  section(printed, title).filter_map(line => copy try line.strip_prefix("  v{at}: ")).first()
}

test "every scrap shim is called scrap, in the swap list or under NOT SOLVED, and no other is" {
  var left_count = 0
  for seed in 0..400 {
    garage = garages.worn_garage(u64(seed), 1 + seed % 5)
    printed = write(Plan(job_for(garage)))
    for at, valve in garage.valves {
      is_taken_out = section(printed, "Swap list")
        .any(row => row.starts_with("  v{at} ") and row.contains(" scrap "))
      is_left_in = line_for(printed, "NOT SOLVED", at) is some(line)
        and line.ends_with(". The shim in it is scrap")
      expect (is_taken_out or is_left_in) == valve.is_scrap
      if is_left_in { left_count += 1 }
    }
  }

  expect left_count > 100
}

test "an unsolved valve's line blames the shop's exactness just if a marked size would do" {
  var blamed_count = 0
  for seed in 0..800 {
    garage = garages.worn_garage(u64(seed), 1 + seed % 4)
    printed = write(Plan(job_for(garage)))
    for at in 0..garage.valves.size {
      line = line_for(printed, "NOT SOLVED", at) else continue
      is_blamed = line.trim_suffix(". The shim in it is scrap")
        .ends_with("isn't sold or free. The shop's sizes in that range aren't exact enough")
      expect is_blamed == garage.has_marked_size(at)
      if is_blamed { blamed_count += 1 }
    }
  }

  expect blamed_count > 30
}

test "the shopping list only looks final if no shim is to be pulled, or unread and unsolved" {
  var unmeasured_count = 0
  for seed in 0..600 {
    garage = garages.worn_garage(u64(seed), 1 + seed % 4)
    printed = write(Plan(job_for(garage)))
    last_line = section(printed, "Shopping list").last() else ""
    if not section(printed, "Pull").is_empty() {
      expect last_line == "  Not final: read the shims listed below first."
    } else if garage.valves.any(valve => valve.shim is none and not valve.is_good()) {
      expect last_line == "  Not final: measure the gaps listed below first."
      expect not section(printed, "Measure again").is_empty()
      unmeasured_count += 1
    } else {
      expect not printed.contains("Not final")
    }
  }

  expect unmeasured_count > 10
}

fn is_unsolved_and_pulled(printed: Str, at: Size) -> Bool {
  line_for(printed, "NOT SOLVED", at) is not none and line_for(printed, "Pull", at) is not none
}

test "a shim that's pulled with no word about its gap has a size, if the shop's go far enough" {
  var pulled_count = 0
  for seed in 0..600 {
    var garage = garages.worn_garage(u64(seed), 1 + seed % 4)
    for edit line in garage.shop { line.sizes.high = 127 * 25_400 }
    printed = write(Plan(job_for(garage)))
    for at in 0..garage.valves.size {
      if not is_unsolved_and_pulled(printed, at) { continue }
      if line_for(printed, "Measure again", at) is not none { continue }
      for thickness in 290 * hundredth..300 * hundredth by hundredth / 10 {
        expect garage.has_size_if_read(at, thickness)
      }

      pulled_count += 1
    }
  }

  expect pulled_count > 10
}

test "only a gap that's too rough for the shop is measured closely, unless it has another line" {
  var asked_count = 0
  for seed in 0..600 {
    var garage = garages.worn_garage(u64(seed), 1 + seed % 4)
    if seed % 5 == 0 { garage.shop = [] }
    printed = write(Plan(job_for(garage)))
    for at in 0..garage.valves.size {
      is_asked = line_for(printed, "Measure again", at) is some(line)
        and line.starts_with("measure it as closely as you can")
      expect is_asked
        == (is_unsolved_and_pulled(printed, at)
          and garage.is_too_rough(at)
          and garage.best_reading(at).gain == no_gain)
      if is_asked { asked_count += 1 }
    }
  }

  expect asked_count > 30
}

fn gain_in_words(fall: Tally) -> Text {
  (solved, unbought, unswapped) = fall
  if solved > 0 { return "solve {solved.with_noun("more valve")}" }
  if unbought > 0 {
    "save {unbought.with_noun("purchase")}"
  } else {
    "save {unswapped.with_noun("swap")}"
  }
}

test "each printed range gives the printed gain in the model, though inches are rounded" {
  var inch_count = 0
  for seed in 500..800 {
    garage = garages.mixed_garage(u64(seed), 1 + seed % 4)
    printed = write(Plan(job_for(garage)))
    for at in 0..garage.valves.size {
      Reading { gain: best, width: widest } = garage.best_reading(at)
      lines = printed.lines().filter_map(line => line.strip_prefix("  v{at}: a reading within "))
      expect lines.size == if best > no_gain { 1 } else { 0 }
      (range, promise) = (lines.first() else continue).cut(' ')
      expect promise == "would {gain_in_words(best)}"

      // Rounding may take up to 0.0001in off each end.
      named = Lengths.read(range)
      (low, high) = (nanometers(named.low), nanometers(named.high))
      expect garage.gain_if(at, low, high) == best and high - low > max(widest - 2 * 2540, 0)
      if named.unit is :inch { inch_count += 1 }
    }
  }

  expect inch_count > 50
}

test "each printed thickness gives the printed gain in the model, though inches are rounded" {
  var inch_count = 0
  for seed in 600..1200 {
    garage = garages.partly_read_garage(u64(seed), 2 + seed % 4)
    printed = write(Plan(job_for(garage)))
    for at, valve in garage.valves {
      if valve.shim is not none or not valve.is_good() { continue }
      line = line_for(printed, "Pull", at) else continue
      (best, ranges) = garage.best_thicknesses(at)
      (thicknesses, promise) = line.trim_prefix("a shim of ").cut_text(" would ")
      expect promise == gain_in_words(best)

      named = thicknesses.split_text(" or ").map(range => Lengths.read(range))
      expect named.size == ranges.size
      for index, range in named {
        (low, high) = (nanometers(range.low), nanometers(range.high))
        expect garage.gain_if_read(at, low) == best and garage.gain_if_read(at, high) == best

        // Rounding may take up to 0.0001in off each end.
        expect 0 <= low - ranges[index].0 < 2540 and 0 <= ranges[index].1 - high < 2540
        if range.unit is :inch { inch_count += 1 }
      }
    }
  }

  expect inch_count > 10
}

test "a reading that's rounded out of the named range brings no warning" {
  // From 0.16mm, g can take h's shim. From 0.1705mm it can take x's, and x then gets g's, not s.
  (no_go, line) = each(
    ("0.171mm", "0.0063-0.0067in would save 1 purchase"),
    ("0.173mm", "0.0063-0.0068in would save 1 purchase, but could leave a scrap shim in"),
  )

  expect report_for("""
    clearance i 0.11-0.20mm
    valve s i shim 2.73mm scrap go 0.11mm no-go 0.18mm
    valve x i shim 2.7805mm go 0.06mm no-go 0.13mm
    valve g i shim 2.72mm go 0.006in no-go {no_go}
    valve h i shim 2.77mm go 0.18mm no-go 0.20mm
    spares 2.83mm
    """)
    .contains("  g: a reading within {line}\n")
}

// How many of the lines that name a gain were sure to leave more scrap in, might, and couldn't.
data Risks { sure: Int = 0, possible: Int = 0, safe: Int = 0 }

// Checks the warning on each line of one list that names a gain.
fn Risks.check(edit self, garage: Garage, title: Str, scrap_left: fn(Size, Int, Int) -> List<Int>) {
  printed = write(Plan(job_for(garage)))
  left_now = garage.best_outcome().scrap_left
  for at in 0..garage.valves.size {
    line = line_for(printed, title, at) else continue
    if not line.contains(" would ") { continue }
    counts = line.words()
      .filter(word => word.bytes[0].is_digit() and word.contains("."))
      .flat_map(word => {
        range = Lengths.read(word)
        scrap_left(at, nanometers(range.low), nanometers(range.high))
      })

    worse = counts.count(count => count > left_now)
    expect line.ends_with(", but could leave a scrap shim in") == (worse > 0)
    if worse == 0 { @safe += 1 } else if worse < counts.size { @possible += 1 } else { @sure += 1 }
  }
}

test "a line to measure again warns just if some reading that it names leaves more scrap in" {
  set_time_limit(120s)
  var risks = Risks {}
  for garage in garages.risky_garages(1000, is_first_unread: false) {
    risks.check(garage, "Measure", (at, low, high) => garage.scrap_left_by_readings(at, low, high))
  }

  expect risks.sure > 100 and risks.possible > 20 and risks.safe > 100
}

test "a line to pull warns just if some thickness that it names leaves more scrap in" {
  set_time_limit(120s)
  var risks = Risks {}
  for garage in garages.risky_garages(1000, is_first_unread: true) {
    risks.check(garage, "Pull", (at, low, high) => garage.scrap_left_by_thicknesses(at, low, high))
  }

  expect risks.sure > 50 and risks.possible > 0 and risks.safe > 100
}

// Each end of Length's range, the smallest step in each unit, and some ordinary values.
table Extreme | text: Str {
  zero        | "0mm"
  tiny        | "0.000000001mm"
  tiny_inch   | "0.00000001in"
  gauge       | "0.1mm"
  inch_gauge  | "0.005in"
  shim        | "2.75+-0.005mm"
  largest     | "1000mm"
  everything  | "0.000000001-1000mm"
}

test "any sheet of extreme lengths is either refused or planned" {
  var rng = random.new(1), planned = 0
  for _ in 0..1500 {
    words = List.filled_by(8, _ => Extreme.all[rng.below(Extreme.all.size)].text)
    clearance = ["0-1000mm", "0-0.000000001mm", "0.004-0.008in", "999-1000mm"][rng.below(4)]
    job = sheet.read("""
      clearance c {clearance}
      valve a c shim {words[0]} go {words[1]} no-go {words[2]}
      valve b c shim {words[3]} go 0mm no-go {words[4]}
      spares {words[5]}
      shop {words[6]} step {words[7]}
      """) catch _ {
      continue
    }

    expect write(Plan(job)).starts_with("Swap list")
    planned += 1
  }

  expect planned > 300
}

test "any sheet of extreme lengths with an unread shim is either refused or planned" {
  var rng = random.new(2), planned = 0, listed = 0
  for _ in 0..3000 {
    words = List.filled_by(7, _ => Extreme.all[rng.below(Extreme.all.size)].text)
    clearance = ["0-1000mm", "0-0.000000001mm", "0.004-0.008in", "999-1000mm"][rng.below(4)]
    job = sheet.read("""
      clearance c {clearance}
      clearance any 0-1000mm
      valve a c shim {words[0]} go {words[1]} no-go {words[2]}
      valve b {["c", "any"][rng.below(2)]} shim ? go 0mm no-go {words[3]}
      valve c any shim ? go 0.1mm no-go 0.005in
      spares {words[4]}
      shop {words[5]} step {words[6]}
      """) catch _ {
      continue
    }

    printed = write(Plan(job))
    expect printed.contains("\nPull and read")
    planned += 1
    if printed.contains(": a shim of ") { listed += 1 }
  }

  expect planned > 600 and listed > 10
}

const twin: [u8] = embed "../examples/twin.txt"

test "a damaged sheet is either refused or planned" (position: u16, byte: u8?) {
  var damaged = copy twin
  at = Int(position) % damaged.size
  if byte is some(replacement) { damaged[at] = replacement } else { damaged.truncate(at) }
  job = sheet.read(damaged.utf8_lossy()) catch _ { return }
  expect write(Plan(job)).starts_with("Swap list")
}
