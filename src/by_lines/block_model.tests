// Draws files of blocks that look alike, which the user and the session both add to, remove from
// and change. They're compared by lines, but the model knows each block by its name.
import ../changes
import ../helpers { merged_text, versions_of }

type Syntax = header | listed | braces

data Style { syntax: Syntax, is_name_first: Bool, is_spaced: Bool }

fn Style.block(self, name: Str, is_on: Bool) -> Text {
  (naming, switch) = ("name: {name}", "on: {is_on}")
  (first, second) = if @is_name_first { (naming, switch) } else { (switch, naming) }
  text = match @syntax {
    :header => "[Peer]\n{first}\n{second}\n"
    :listed => "- {first}\n  {second}\n"
    :braces => "peer \{\n\t{first}\n\t{second}\n}\n"
  }

  if @is_spaced { text + "\n" } else { text }
}

// A side that `adds` puts a new block above this one to `resize`, and the other kind removes it.
// One that did both could as well have renamed a block.
type Step = leave | switch | resize

data Side { adds: Bool, steps: [Step; 4] }

fn Side.removes(self, at: Int) -> Bool { @steps[at] is :resize and not @adds }

fn Side.changed(self) -> List<Int> { [0, 1, 2, 3].filter(at => @steps[at] is not :leave) }

data Blocks { style: Style, seeded: [Bool; 4], session: Side, user: Side }

// The file's blocks, with the changes of these sides.
fn Blocks.after(self, sides: [(Str, Side)]) -> List<Text> {
  var blocks = List<Text>()
  for at, is_on in @seeded {
    for (owner, side) in sides {
      if side.steps[at] is :resize and side.adds { blocks.push(@style.block("{owner} {at}", true)) }
    }

    if not sides.any(((_, side)) => side.removes(at)) {
      blocks.push(
        @style.block("{at}", is_on != sides.any(((_, side)) => side.steps[at] is :switch))
      )
    }
  }

  blocks
}

fn Blocks.check(self) {
  session: (Str, Side) = ("theirs", @session)
  user: (Str, Side) = ("mine", @user)
  versions = versions_of(@after([]).join(""), @after([session]).join(""), @after([user]).join(""))
  offered = changes.find("blocks", versions, 1)
  items = offered.filter(item => item.standing is not :present)

  // A diff can read a switch as a block's removal, with its neighbor renamed or split. If the other
  // side did remove that block, it looks just like a merge that's partly done.
  shares_removal = offered.any(item => item.standing is :present and item.part()?.session is none)
  if shares_removal and (@session.steps.has(:switch) or @user.steps.has(:switch)) { return }

  if items.any(item => item.standing is not :clean) {
    // One change each, to different blocks, is no conflict.
    (theirs, mine) = (@session.changed(), @user.changed())
    expect theirs.size > 1 or mine.size > 1 or theirs == mine
    return
  }

  text = merged_text("blocks", versions, items)
  blocks = @after([session, user])
  expect blocks.all(block => text.contains(block)) and text.size == blocks.join("").size
}

test "a merge with no conflict puts each change in the block that it was made in" (blocks: Blocks) {
  blocks.check()
}
