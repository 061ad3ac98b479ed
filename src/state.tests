// These tests break each rule in `State.rules` on purpose. The routes never do, so nothing else
// would notice if a rule were weakened or removed.
import ./helpers/samples { open, papers }

// Returns whether the rules let `user_id` make this edit, starting with one finding aid and folder.
fn is_allowed(user_id: Str, make_edit: fn(edit State)) -> Bool {
  var before = State {}
  before.add_aid("reed", papers)
  before.add_folders("reed", [open(9, 1)], none)
  var after = copy before, tx = saved_state.fake_tx(user_id, Moment.epoch())
  make_edit(edit after)
  saved_state.run_rules(before, after, edit tx)
  tx.broken_rule is none
}

test "only staff change a finding aid" {
  expect is_allowed("ann", state => state.add_aid("hale", papers))
  expect not is_allowed("", state => state.add_aid("hale", papers))
  expect not is_allowed("", state => state.add_folders("reed", [open(1, 1)], none))

  place = Place { box: 9, number: 1 }
  expect not is_allowed("", state => state.replace_folder("reed", place, open(1, 1)))
  expect not is_allowed("", state => state.remove_folder("reed", place))
  expect not is_allowed("", state => state.replace_aid("reed", Aid { ..papers, title: "Maps" }))
  expect not is_allowed("", state => state.remove_aid("reed"))
}

test "every folder belongs to a finding aid" {
  expect not is_allowed("ann", state => state.folders.insert(("hale", 0), open(1, 1)))
  expect not is_allowed("ann", state => state.aids.remove("reed"))
  expect is_allowed("ann", state => state.remove_aid("reed"))
}

// Ways of writing the same thing, in the order in which those things are filed.
const spellings: List<List<Text>> = [
  [" ", "-", " – ", "\u{a0}", "/", ", ", ".  "],
  ["1", "(1)", "#1"],
  ["a", "A", "á", "Å", "a\u{308}", "ậ", "“a", "\"a"],
  ["d", "D", "đ", "Ð", "ď", "d’", "d'"],
  ["i", "I", "İ", "ı", "ï", "ʻi", "‘I"],
  ["l", "L", "ł", "Ł", "[l]", "l\u{ad}"],
  ["oe", "œ", "Œ", "Øe", "öé"],
  ["ss", "ß", "SS", "šş"],
  ["z", "Z", "ż", "Ž"],
]

type Pick = Int where 0 <= it < 72
data Piece { thing: Pick, spelling: Pick }
type Pieces = List<Piece> where it.size <= 4
type DrawnTitles = List<Pieces> where it.size <= 30

test "titles are listed in the order of their plain spellings" (titles: DrawnTitles) {
  var state = State {}, plain_titles = Map<Text, Text>()
  for id, pieces in titles {
    var title = "m", plain = "m"
    for Piece { thing, spelling } in pieces {
      ways = spellings[thing % spellings.size]
      title.add(ways[spelling % ways.size])
      plain.add(ways[0])
    }

    state.add_aid("{id}", Aid { ..papers, title: "{title}m" })
    plain_titles["{id}"] = "{plain}m".words().list().join(" ")
  }

  listed = state.published_aids("").items.map(((id, _)) => plain_titles[id])
  expect listed == plain_titles.values().sorted()
}
