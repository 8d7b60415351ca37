// The frame around the child's screens. It has no menu, so there's nowhere to get lost.
import ./layout { Layout }

pub view ChildLayout(children: view()) in Layout {
  task live { await Server.follow_changes() }

  <main>children()</main>
}
