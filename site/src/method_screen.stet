// Explains the estimate, with sliders to try it on.
import ../../share/estimate { Count, Tally }
import ./layout { Shell }
import ./overlap { Overlap }

view MethodScreen() at "/method" in Shell {
  <title>"How it works"</title>
  <hgroup class="prose">
    <h1>"How it works"</h1>
    <p>
      "Two auditors test the same section without seeing each other's notes. If they find mostly the same barriers, there are probably few left. If they find different ones, there are probably more that neither saw."
    </p>
  </hgroup>
  <Playground/>
  <section class="prose">
    <h2>"Another look adds to what's known"</h2>
    <p>
      "A round's barriers are its pairs and its unpaired findings. Once its pairing is done, a lead merges it into the section's known barriers. She links any that were found before, one to one, and the rest become known as new. Rounds are merged in order, and one with nothing known before it needs no merging."
    </p>
    <p>
      "The section's result comes from its latest merged round. The earlier rounds take the place of one auditor, that round takes the other's, and the links are the matches. So if 18 barriers were known, and round 2 has 14 with 9 links, the estimate is 18 × 14 ÷ 9 = 28. That's 23 found and about 5 missed. With no link there's no estimate."
    </p>
    <p>
      "Give another look to people who are new to the section. Someone who finished an earlier round there has seen its findings, so the result is marked “Repeat auditor”, and can't be relied on."
    </p>
  </section>
  <section class="prose">
    <h2>"What the estimate can't tell you"</h2>
    <ul>
      <li>
        "It tends to be low. Both auditors find the obvious barriers, and both can overlook a kind that neither tests for."
      </li>
      <li>"It depends on working apart. Talking about the section inflates the overlap."</li>
      <li>"Merging assumes that the site hasn't changed between rounds."</li>
      <li>"It counts barriers, and not how much harm each one does."</li>
    </ul>
  </section>
}

view Playground() {
  var first: Count = 10
  var second: Count = 8
  var wanted_matches: Count = 4
  live matches = min(@wanted_matches, min(@first, @second))

  <div class="columns">
    <Slider label="The first auditor found" count={@first} on.slide={@first = value}/>
    <Slider label="The second auditor found" count={@second} on.slide={@second = value}/>
    <Slider label="Found by both" count={@matches} on.slide={@wanted_matches = value}/>
  </div>
  <Overlap
    tally={Tally { first: @first, second: @second, matches: @matches }}
    sources={:auditors("the first auditor", "the second auditor")}
  />
}

view Slider(label: Str, count: Count, on.slide: Count) {
  <label>
    <span>"{label}: " <b>"{count}"</b></span>
    <input
      type="range"
      aria-label={label}
      min="0"
      max="30"
      value={count}
      on.input={on.slide(value)}
    />
  </label>
}
