// The first screen, which has what's waiting for this person.
import icons
import ./layout { Empty, Shell }

view HomeScreen() at "/" in Shell {
  <title>"Your work"</title>
  <h1>"Your work"</h1>
  <Empty icon={icons.notebook_pen} title="Nothing is waiting for you">
    <p>"When a lead assigns you to a section, its notebook will be here."</p>
  </Empty>
}
