// Where a lead joins items of two lists, one to one. It's all radio buttons and buttons, so nothing
// needs a pointer.
import icons { Icon }
import widgets/toasts
import ../../share/description { Description }
import ../../share/likeness
import ../../share/stage { Side }
import ./finding { TaggedTitle }

pub table Job | verb: Str | past: Str | undo: Str | plural: Str {
  pairing     | "Pair"    | "Paired"  | "Unpair"  | "Pairs"
  merging     | "Link"    | "Linked"  | "Unlink"  | "Links"
}

// `wordings` are what the suggestions go by.
pub data Item<T> {
  key name: Text,
  side: Side,
  title: Text,
  wordings: List<Description>,
  subject: T,
}

pub data Couple<T> { first: Item<T>, second: Item<T> }

// The items of one side that aren't joined yet. `prompt` asks for one of them.
pub data Column<T> { side: Side, heading: Text, prompt: Text, items: List<Item<T>> }

fn Couple.names(self) -> Text { "{@first.name} and {@second.name}" }

pub view Desk<T: Copy + Owned + Equal>(
  job: Job,
  firsts: Column<T>,
  seconds: Column<T>,
  joined: List<Couple<T>>,
  body: view(T),
  on.join: Couple<T>,
  on.undo: Couple<T>,
) {
  fn join(couple: Couple<T>) {
    await on.join(couple)
    toasts.show("{job.past} {couple.names()}", kind: :success, duration: 2s)
  }

  <Suggestions
    firsts={firsts.items}
    seconds={seconds.items}
    body={body}
    on.join={await join(value)}
  />
  <Unjoined job={job} firsts={firsts} seconds={seconds} body={body} on.join={await join(value)}/>
  <section class="pairs" tabindex="-1">
    <h2>"{job.plural} ({joined.size})"</h2>
    if joined.is_empty() { <p class="muted">"None yet."</p> }
    <ul class="findings">
      for couple in joined key couple.first.name {
        <CoupleCard couple={couple} body={body}>
          <footer>
            <button
              class="ghost small"
              aria-label="{job.undo} {couple.names()}"
              on.click={await on.undo(couple)}
            >
              <Icon name={icons.unlink}/>
              {job.undo}
            </button>
          </footer>
        </CoupleCard>
      }
    </ul>
  </section>
}

// Two items side by side. Its children are what can be done with them.
pub view CoupleCard<T: Copy + Owned + Equal>(
  couple: Couple<T>,
  body: view(T),
  children: view() = view() {},
) {
  <li class="card match">
    for item in [couple.first, couple.second] {
      <div class="finding">
        <h3><ItemTitle item={item}/></h3>
        body(item.subject)
      </div>
    }
    children()
  </li>
}

view ItemTitle<T: Copy + Owned + Equal>(item: Item<T>) {
  <TaggedTitle side={item.side} tag={item.name} title={item.title}/>
}

fn suggested<T: Copy>(
  firsts: [Item<T>],
  seconds: [Item<T>],
  dismissed: [(Text, Text)],
) -> List<Couple<T>> {
  guesses = likeness.guesses(
    firsts.map(item => item.wordings),
    seconds.map(item => item.wordings),
    it => dismissed.has((firsts[it.first].name, seconds[it.second].name)),
  )

  guesses.map(it => Couple { first: firsts[it.first], second: seconds[it.second] })
}

// More than this would push the lists themselves out of sight.
const suggestions_shown = 3

view Suggestions<T: Copy + Owned + Equal>(
  firsts: List<Item<T>>,
  seconds: List<Item<T>>,
  body: view(T),
  on.join: Couple<T>,
) {
  var dismissed = List<(Text, Text)>()
  live suggestions = suggested(firsts, seconds, @dismissed)
  live likeliest = @suggestions[..min(suggestions_shown, @suggestions.size)]

  <section class="suggestions" tabindex="-1">
    <hgroup>
      <h2>"These look alike ({@suggestions.size})"</h2>
      <p>"This is only a guess from their wording, so look through the lists below too."</p>
    </hgroup>
    <ul class="findings">
      for couple in @likeliest key couple.names() {
        <CoupleCard couple={couple} body={body}>
          <footer>
            <button
              class="small"
              aria-label="Same problem: {couple.names()}"
              on.click={await on.join(couple)}
            >
              <Icon name={icons.link}/>
              "Same problem"
            </button>
            <button
              class="ghost small"
              aria-label="Not the same: {couple.names()}"
              on.click={@dismissed.push((couple.first.name, couple.second.name))}
            >
              "Not the same"
            </button>
          </footer>
        </CoupleCard>
      }
    </ul>
    if @suggestions.size > @likeliest.size {
      <p class="muted">"{@suggestions.size - @likeliest.size} more will follow these."</p>
    }
  </section>
}

view Unjoined<T: Copy + Owned + Equal>(
  job: Job,
  firsts: Column<T>,
  seconds: Column<T>,
  body: view(T),
  on.join: Couple<T>,
) {
  var first_name: Text? = none
  var second_name: Text? = none

  // Another lead may join a chosen item, which then stops being chosen.
  live first = firsts.items.first_where(item => item.name == @first_name)
  live second = seconds.items.first_where(item => item.name == @second_name)
  live is_ready = @first is not none and @second is not none

  fn join_chosen() {
    await on.join(Couple { first: @first else return, second: @second else return })
    (@first_name, @second_name) = (none, none)
    Window.focus("unpaired")
  }

  <section id="unpaired" tabindex="-1">
    <h2>"Not {job.past.lower_ascii()}"</h2>
    <div class="sides">
      <Choices job={job} column={firsts} body={body} chosen={edit @first_name}/>
      <Choices job={job} column={seconds} body={body} chosen={edit @second_name}/>
    </div>
    <div class="card pair-bar">
      <Chosen item={@first} prompt={firsts.prompt}/>
      <button class.primary={@is_ready} disabled={not @is_ready} on.click={await join_chosen()}>
        <Icon name={icons.link}/>
        "{job.verb} these two"
      </button>
      <Chosen item={@second} prompt={seconds.prompt}/>
    </div>
  </section>
}

view Choices<T: Copy + Owned + Equal>(
  job: Job,
  column: Column<T>,
  body: view(T),
  edit chosen: Text?,
) {
  <fieldset class="findings choices {column.side.name}">
    <legend>"{column.heading} ({column.items.size})"</legend>
    if column.items.is_empty() {
      <p class="muted">"Nothing is left to {job.verb.lower_ascii()}."</p>
    }
    for item in column.items {
      <div class="card finding">
        <label>
          <input
            type="radio"
            name="choice-{column.side.name}"
            checked={@chosen == item.name}
            on.change={@chosen = item.name}
          />
          <ItemTitle item={item}/>
        </label>
        body(item.subject)
      </div>
    }
  </fieldset>
}

view Chosen<T: Copy + Owned + Equal>(item: Item<T>?, prompt: Str) {
  <p>
    if item is some(chosen) {
      <ItemTitle item={chosen}/>
    } else {
      <span class="muted">{prompt}</span>
    }
  </p>
}
