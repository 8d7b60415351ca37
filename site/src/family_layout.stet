// The frame around the adults' screens for one family.
import avatar { Avatar }
import icons { Icon }
import router
import widgets/menus
import ../../src/account
import ../../src/families
import ./layout { AdultLayout, Wordmark }

pub view FamilyLayout(family: Text, children: view()) at "/family/{family}" in AdultLayout {
  live about = await Server.families.about(family)
  live me = await Server.account.me()

  task live { await Server.follow_changes() }

  <div class="shell">
    <header>
      <Wordmark/>
      <nav aria-label="{@about.child_name}'s record">
        <NavLink href="/family/{family}" section="" icon={icons.heart} label="Favorites"/>
        <NavLink
          href="/family/{family}/diary"
          section="diary"
          icon={icons.book_open}
          label="Diary"
        />
        <NavLink
          href="/family/{family}/misreadings"
          section="misreadings"
          icon={icons.glasses}
          label="Misreadings"
        />
        <NavLink
          href="/family/{family}/why"
          section="why"
          icon={icons.message_circle_more}
          label="Why"
        />
        <NavLink
          href="/family/{family}/activities"
          section="activities"
          icon={icons.shapes}
          label="Activities"
        />
        <NavLink href="/family/{family}/people" section="people" icon={icons.users} label="People"/>
      </nav>
      <div class="row"><AccountMenu name={@me.name}/></div>
    </header>
    <main class="flow">children()</main>
  </div>
}

view NavLink(section: Str, icon: icons.Drawing, label: Str, ...a) {
  live is_current = (router.segments().get(2) else "") == section

  <a aria-current={if @is_current { "page" }} ...>
    <Icon name={icon}/>{label}
  </a>
}

view AccountMenu(name: Str) {
  <menus.Menu class="ghost" aria-label="Your menu">
    view label() {
      <Avatar name={name}/> <span class="wide-only">{name}</span>
    }
    <menus.MenuLink href="/families">"Your families"</menus.MenuLink>
    <menus.MenuLink href="/account">"Your account"</menus.MenuLink>
    <menus.MenuItem on.click={Server.sign_out("/")}>"Sign out"</menus.MenuItem>
  </menus.Menu>
}
