// A family's first screen, which has only what the child has said.
import ../../src/families
import ./family_layout { FamilyLayout }

view OpinionsScreen(family: Text) at "/family/{family}" in FamilyLayout {
  live about = await Server.families.about(family)

  <title>"{@about.child_name}'s favorites"</title>
  <h1>"In {@about.child_name}'s own opinion"</h1>
}
