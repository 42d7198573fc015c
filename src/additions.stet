// The last step of a repair, which adds an entry for each missing name.

import ./lists { Dialect }
import ./outline { Block }
import ./page { Page }
import ./signature
import ./styles { Style }

// The missing names, as the caller wrote them. Those in `below` go under the entry with that
// `leader` and the entries that follow it.
data Additions { first: List<Text> = [], below: Map<Int, List<Text>> = Map() }

// The ways to add the missing names, from the best. They only differ in the names that go first.
pub fn drafts(
  take blocks: List<Block>,
  page: Page,
  names: [Text],
  missing: [Text],
  ranks: Map<Text, Int>,
  dialect: Dialect,
) -> List<List<Block>> {
  Additions { first, below } = plan(blocks, names, missing, ranks)
  blocks = add_below(blocks, below)
  var all = List<List<Block>>()
  if lists.fill_heading(blocks, first) is some(filled) { all.push(filled) }
  if first.is_empty() or blocks.any(block => block.kind is :parameter) {
    all.push(add_first(blocks, first))
  } else {
    rows = lists.start(blocks, page, first, dialect)
    all.push([Block { kind: :text, line: 0, end: page.rows.size, rows }])
  }

  all
}

fn plan(blocks: [Block], names: [Text], missing: [Text], ranks: Map<Text, Int>) -> Additions {
  var leaders = Map<Text, Int>()
  for block in blocks {
    leader = block.leader else continue
    for name in block.names {
      if ranks.has(name.spelling) { leaders[name.spelling] = leader }
    }
  }

  var additions = Additions {}, wanted = Set.of(missing), above: Int? = none
  for written in names {
    name = signature.read_one(written).name
    above = leaders.get(name) else above
    if not wanted.swap_remove(name) { continue }
    match above {
      some(leader) => additions.below.get_or_insert(leader, []).push(written)
      none => additions.first.push(written)
    }
  }

  additions
}

// Adds the names that go below another entry.
fn add_below(blocks: [Block], below: Map<Int, List<Text>>) -> List<Block> {
  var last_places = Map<Int, Int>()
  for at, block in blocks { last_places[block.leader else continue] = at }

  section_styles = styles_of_sections(blocks)
  var added = List<Block>(), leader_place = 0
  for at, block in blocks {
    added.push(block)
    leader = block.leader else continue
    if blocks[leader_place].leader != leader { leader_place = at }
    names = below.get(leader) else continue
    if last_places.get(leader) == at and not names.is_empty() {
      added.push(like(blocks[leader_place], names, section_styles))
    }
  }

  added
}

// Adds names above the first entry. If its section has lost them all, they take the first's place.
fn add_first(take blocks: List<Block>, names: [Text]) -> List<Block> {
  if names.is_empty() { return blocks }
  first = blocks.find_where(block => block.kind is :parameter) else return blocks
  at = blocks.find_where(block => block.is_entry() and block.section == blocks[first].section)
    else first
  added = like(blocks[at], names, styles_of_sections(blocks))
  blocks.insert(at, added)
  blocks
}

fn like(neighbor: Block, names: [Text], section_styles: Map<Int, Style>) -> Block {
  require not names.is_empty()

  written = neighbor.rows[0].text
  style = if neighbor.section is some(line) and section_styles.get(line) is some(usual) {
    styles.bullet_of(written) else usual
  } else {
    styles.like_marker(written)
  }

  rows = style.rows(neighbor.rows[0].lead, names, has_neighbor: not neighbor.is_removed)
  Block {
    kind: :parameter,
    line: neighbor.line,
    end: neighbor.line,
    rows,
    section: neighbor.section,
  }
}

// In a section that opens with a bullet, a line without one would run on from the item above.
fn styles_of_sections(blocks: [Block]) -> Map<Int, Style> {
  var found = Map<Int, Style>()
  for section in blocks.chunks_by(block => block.section) {
    heading = section.first() else continue
    form = heading.form else continue
    found[heading.line] = opening_bullet(section[1..]) else styles.under(form)
  }

  found
}

fn opening_bullet(body: [Block]) -> Style? {
  item = try body.first_where(block => not block.is_removed and not block.is_blank())
  styles.bullet_of(item.rows[0].text)
}
