// The frame around the child's screens.
import ../../src/child
import ./layout { Layout }

pub view ChildLayout(children: view()) in Layout {
  task live { await Server.follow_changes() }

  <main>children()</main>
}

view Hello() at "/me" in ChildLayout {
  live name = await Server.child.my_name()

  <h1>"Hello, {@name}"</h1>
}
