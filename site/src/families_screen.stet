// Where someone lands after signing in, and the list of the families that they're in.
import avatar { Avatar }
import router
import ../../src/account
import ../../src/families
import ./join_screen { CodeForm }
import ./layout { Field, Layout, PlainLayout }

view Start() at "/" in Layout {
  live mine = await Server.families.mine()
  live me = await Server.account.signed_in_as()

  task go_on {
    match @me.kind {
      :child => router.replace("/me")
      :spare_device => router.replace("/device")
      _ if @mine is [only] => router.replace("/family/{only.family}")
      else => router.replace("/families")
    }
  }
}

view FamiliesScreen() at "/families" in PlainLayout {
  live mine = await Server.families.mine()

  <title>"Your families"</title>
  <header>
    <h1>
      if @mine.is_empty() { "Let's get started" } else { "Your families" }
    </h1>
    <button class="ghost" on.click={Server.sign_out("/")}>"Sign out"</button>
  </header>
  if not @mine.is_empty() {
    <ul class="list families">
      for membership in @mine {
        <li>
          <Avatar name={membership.child_name}/>
          <div><a href="/family/{membership.family}">{membership.child_name}</a></div>
          <span class="badge">{membership.role.label}</span>
        </li>
      }
    </ul>
  }
  <StartForm/>
  <CodeForm/>
}

view StartForm() {
  <form
    class="card"
    on.submit={
      family = await Server.families.start(form)
      router.push("/family/{family}")
    }
  >
    <h2>"Are you a parent?"</h2>
    <Field label="Your child's first name" name="child_name" required autocomplete="off"/>
    <button class="primary">"Start their record"</button>
  </form>
}
