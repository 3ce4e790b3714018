// Which editors' accounts are disabled. The translator's screens mark them wherever an offer is
// named, so the list is kept here, and isn't handed from view to view.
import ../../src/people
import ./layout { Shell }

var ids = Set<Text>()

// Goes around each screen that marks them. The list is only kept up to date inside this.
pub view DeskShell(children: view()) in Shell {
  live latest = await Server.people.disabled_ids()

  task keep_ids {
    restart on @latest

    @ids = Set.of(@latest)
  }

  children()
}

pub fn has(editor_id: Str) -> Bool { @ids.has(editor_id) }

pub view DisabledBadge() { <span class="badge danger">"Editor disabled"</span> }

// The same mark, for where a magazine is named in a line of text.
pub fn note(editor_id: Str) -> Text {
  if has(editor_id) { " (editor disabled)" } else { "" }
}
