// Every occasion, newest first.
import ../../src/activities
import ../../src/diary
import ../../src/families
import ./diary_entries { Entries, page_size }
import ./diary_forms { RecordButton }
import ./family_layout { FamilyLayout }

view DiaryScreen(
  family: Text,
  edit count: u16 = page_size,
) at "/family/{family}/diary" in FamilyLayout {
  live about = await Server.families.about(family)
  live all_activities = await Server.activities.list(family)
  live listed = await Server.diary.newest(family, none, @count)

  <title>"Diary"</title>
  <header>
    <hgroup>
      <h1>"Diary"</h1>
      <p>"What {@about.child_name} said about each occasion, beside what the adults thought."</p>
    </hgroup>
    <RecordButton family={family} activities={@all_activities}/>
  </header>
  <Entries
    family={family}
    child={@about.child_name}
    listed={@listed}
    on.more={@count += page_size}
  />
}
