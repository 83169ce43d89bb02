// A plain count of what a run should print, written from README.md. It takes only each molecule's
// code from the program, and must share nothing else with it, or one slip could change both.
import server/scenarios { CommandResult }
import ./canonical
import ./molecule { Molecule }
import ./plain_reader { PlainKit, Refused, plain_entries, plain_sticks }
import ./samples { bonds_of }

// A file's contents are none if it's missing.
pub data Lesson { name: Text, contents: Text? }

pub data PlacedEntry { name: Text, place: Text, molecule: Molecule }

// The second reader finds where an entry's mistake is, but doesn't word its message.
pub data MistakeAt { place: Text }

pub fn plain_run(lessons: [Lesson], kit: PlainKit) -> CommandResult {
  var entries = List<PlacedEntry>()
  for lesson in lessons {
    input = lesson.contents else {
      stderr = "molcode: \"{lesson.name}\": no such file or folder\n"
      return CommandResult { exit_code: 2, stderr }
    }

    lead = if lessons.size == 1 { "line" } else { "{lesson.name} line" }
    found = plain_entries(input, kit) catch Refused(refused) {
      fail MistakeAt { place: "{lead} {refused.line_number}" }
    }

    for entry in found {
      place = "{lead} {entry.line_number}"
      entries.push(PlacedEntry { name: entry.name, place, molecule: entry.molecule })
    }
  }

  misfits = plain_misfits(entries, kit)
  if misfits != "" { return CommandResult { exit_code: 2, stderr: misfits } }
  plain_report(entries, kit)
}

fn plain_misfits(entries: [PlacedEntry], kit: PlainKit) -> Text {
  var text = ""
  for entry in entries {
    for atom, symbol in entry.molecule.atoms {
      problem = plain_misfit(entry.molecule, atom, kit) else continue
      text.add("molcode: {entry.place}: {entry.name}: atom {atom + 1} ({symbol}) {problem}\n")
    }
  }

  text
}

fn plain_misfit(molecule: Molecule, atom: Size, kit: PlainKit) -> Text? {
  (symbol, sticks) = (molecule.atoms[atom], plain_sticks(molecule, atom))
  ball = kit.balls.first_where(each => each.symbol == symbol) else return "isn't in the kit"
  if ball.takes.has(sticks) { return none }
  "has {counted(sticks, "stick")}, but takes {ball.takes.map(each => "{each}").join(" or ")}"
}

// With a kit, every atom has to fit.
pub fn plain_report(entries: [PlacedEntry], kit: PlainKit? = none) -> CommandResult {
  var stdout = "", repeats = List<Text>(), models = List<Molecule>(), firsts = Map<Text, Text>()
  for entry in entries {
    title = "{entry.name} ({entry.place})"
    code = canonical.spell(entry.molecule).code
    stdout.add("{title}\n  code    {code}\n{plain_parts([entry.molecule])}")
    if kit is some(box) { stdout.add(plain_boxes([entry.molecule], box)) }
    stdout.add("\n")

    if firsts.get(code) is some(first) {
      repeats.push("  {title} is the same as {first}\n")
    } else {
      firsts[code] = title
      models.push(entry.molecule)
    }
  }

  stdout.add("{counted(entries.size, "molecule")}, {counted(repeats.size, "duplicate")}\n")
  stdout.add(repeats.join(""))
  if kit is some(box) and not entries.is_empty() {
    stdout.add("\nall models at once\n{plain_parts(models)}{plain_boxes(models, box)}")
  }

  CommandResult { exit_code: if repeats.is_empty() { 0 } else { 1 }, stdout }
}

// The lines about balls and sticks, with those counted again from the atoms and bonds.
fn plain_parts(models: [Molecule]) -> Text {
  var balls = List<Text>(), bonds = List<Text>(), sticks = 0
  for symbol in ["C", "H", "Cl"] {
    count = plain_balls(models, symbol)
    if count > 0 { balls.push("{count} {symbol}") }
  }

  for name, each_needs in Map.of_pairs([("single", 1), ("double", 2), ("triple", 3)]) {
    count = models.sum(model => bonds_of(model).count(bond => bond.kind.name == name))
    sticks += count * each_needs
    if count > 0 { bonds.push(counted(count, "{name} bond")) }
  }

  uses_of_sticks = if sticks == 0 { "" } else { ", for {bonds.join(" and ")}" }
  "  balls   {balls.join(", ")}\n  sticks  {sticks}{uses_of_sticks}\n"
}

// Opens boxes until nothing is lacking.
fn plain_boxes(models: [Molecule], kit: PlainKit) -> Text {
  var boxes = 0
  while plain_shortage(models, kit, boxes) != "" { boxes += 1 }
  reason = if boxes == 1 { "" } else { ", as one is short of {plain_shortage(models, kit, 1)}" }
  "  boxes   {boxes}{reason}\n"
}

// What that many boxes lack. The kit's balls have to be in the order of a card's.
fn plain_shortage(models: [Molecule], kit: PlainKit, boxes: Int) -> Text {
  var lacking = List<Text>(), sticks = 0
  for ball in kit.balls {
    short = plain_balls(models, ball.symbol) - boxes * ball.count
    if short > 0 { lacking.push("{short} {ball.symbol}") }
  }

  for model in models { sticks += bonds_of(model).sum(bond => Int(bond.kind) + 1) }
  if sticks > boxes * kit.sticks { lacking.push(counted(sticks - boxes * kit.sticks, "stick")) }
  lacking.join(", ")
}

fn plain_balls(models: [Molecule], symbol: Str) -> Int {
  models.sum(model => model.atoms.count(atom => atom == symbol))
}

fn counted(count: Int, noun: Str) -> Text {
  if count == 1 { "1 {noun}" } else { "{count} {noun}s" }
}
