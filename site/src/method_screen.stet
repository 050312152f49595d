// Explains the estimate, with sliders to try it on.
import ../../share/estimate { Count, Tally }
import ./layout { Shell }
import ./overlap { Overlap }

view MethodScreen() at "/method" in Shell {
  <title>"How it works"</title>
  <hgroup class="prose">
    <h1>"How it works"</h1>
    <p>
      "Two auditors test the same section without seeing each other's notes. If they find mostly the same barriers, there are probably few left. If they find different ones, there are probably more that neither saw."
    </p>
  </hgroup>
  <Playground/>
  <section class="prose">
    <h2>"What the estimate can't tell you"</h2>
    <ul>
      <li>
        "It tends to be low. Both auditors find the obvious barriers, and both can overlook a kind that neither tests for."
      </li>
      <li>"It depends on working apart. Talking about the section inflates the overlap."</li>
      <li>"It counts barriers, and not how much harm each one does."</li>
    </ul>
  </section>
}

view Playground() {
  var first: Count = 10
  var second: Count = 8
  var wanted_matches: Count = 4
  live matches = min(@wanted_matches, min(@first, @second))

  <div class="columns">
    <Slider label="The first auditor found" count={@first} on.slide={@first = value}/>
    <Slider label="The second auditor found" count={@second} on.slide={@second = value}/>
    <Slider label="Found by both" count={@matches} on.slide={@wanted_matches = value}/>
  </div>
  <Overlap
    tally={Tally { first: @first, second: @second, matches: @matches }}
    sources={:auditors("the first auditor", "the second auditor")}
  />
}

view Slider(label: Str, count: Count, on.slide: Count) {
  <label>
    <span>"{label}: " <b>"{count}"</b></span>
    <input
      type="range"
      aria-label={label}
      min="0"
      max="30"
      value={count}
      on.input={on.slide(value)}
    />
  </label>
}
