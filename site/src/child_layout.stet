// The frame around the child's screens. It has no menu, so there's nowhere to get lost.
import notices { Notices }
import ./layout { Layout }

pub view ChildLayout(children: view()) in Layout {
  task live { await Server.follow_changes() }

  <div class="notices"><Notices status={true}/><Notices/></div>
  <main>children()</main>
}
