// Where a resident asks for an exception, and sees who that will go to.
import drafts
import editing { Draft }
import locale
import router
import ../../share/geometry { Reach, all_around }
import ../../share/subject { Note, Subject, Title, Topic }
import ../../src/diagrams { Preview }
import ../../src/house_rules { TopicRule }
import ../../src/requests
import ./diagram { Diagram }
import ./direction_boxes { DirectionBoxes }
import ./house_rules_screen { RuleText }
import ./layout { ChoiceFace, Field, Shell }
import ./words

view AskScreen() at "/ask" in Shell {
  live previews = await Server.diagrams.previews()
  live rules = await Server.house_rules.list()

  <AskForm previews={@previews} rules={@rules} earlier={none}/>
}

// For going on after a trial, or trying again after a refusal.
view AskAgainScreen(id: Text) at "/ask/{id}" in Shell {
  live previews = await Server.diagrams.previews()
  live rules = await Server.house_rules.list()
  live detail = await Server.requests.detail(id)

  <AskForm previews={@previews} rules={@rules} earlier={@detail.summary.subject}/>
}

// What the form suggests once a topic is picked. A house rule's directions take the place of these.
table suggestion(topic: Topic) -> (Reach, Str) {
  :piano      => (all_around, "An upright piano in the living room")
  :hard_floor => (Reach { below: true }, "Oak boards in place of the hall carpet")
  :grill      => (Reach { above: true }, "An electric grill on the balcony")
  :pet        => (all_around, "A second cat")
  :renovation => (all_around, "Two Saturdays of work on the kitchen")
  :other      => (all_around, "A washing machine in the hall closet")
}

// `picked` is none until the resident ticks or unticks a direction. Till then, they follow the
// topic.
data Entered { topic: Topic, title: Title, details: Note, picked: Reach? }

view AskForm(previews: [Preview], rules: [TopicRule], earlier: Subject?) {
  var draft = Draft<Entered>.blank().preset((edit new) => {
    if earlier is some(Subject { topic, title, details, reach }) {
      new.set(Entered { topic, title, details, picked: reach })
    } else {
      new.topic.set(:piano)
    }
  })

  live chosen_topic = @draft.topic.value() else :other
  live suggested = suggestion(@chosen_topic)
  live rule =
    rules.first_where(it => it.topic == @chosen_topic)?.rule else panic("each topic has one")
  live picked = @draft.picked.value()
    else if @rule.reach.is_empty() { @suggested.0 } else { Reach {} }
  live ticked = @picked.plus(@rule.reach)
  live tiles = previews.first_where(it => it.reach == @ticked)?.diagram else []

  fn ask(entered: Entered) -> Text {
    Entered { topic, title, details, .. } = entered
    (picked_then, reach) = (copy @picked, copy @ticked)
    await Server.requests.ask(Subject { topic, title, details, reach }) catch error {
      // If the rule has just changed, it would now replace a suggestion that they had accepted.
      if error.kind is :invalid { @draft.picked.set(picked_then) }
      fail error
    }
  }

  <title>"Ask for an exception"</title>
  <header>
    <hgroup>
      <h1>"Ask for an exception"</h1>
      <p>"Your neighbors answer first, and then the manager issues the permission."</p>
    </hgroup>
  </header>
  <form
    class="halves"
    edits={edit @draft}
    key={1}
    on.submit={
      id = await ask(form)
      form.reset()
      router.push("/requests/{id}")
    }
  >
    <div class="stack">
      <fieldset class="choices three">
        <legend>"What is it about?"</legend>
        for topic in Topic.all {
          <label>
            <input type="radio" value={topic.name} checked={edit @draft.topic}/>
            <ChoiceFace wording={words.topic(topic)}/>
          </label>
        }
      </fieldset>
      if not @rule.wording.is_blank() or not @rule.reach.is_empty() {
        <div class="rule-text quoted">
          <strong>"The house rule"</strong><RuleText rule={@rule}/>
        </div>
      }
      <Field label="In a few words" value={edit @draft.title} placeholder={@suggested.1} required/>
      <div>
        <label>
          "Details"
          <textarea
            rows="4"
            value={edit @draft.details}
            placeholder="When, how often, and what you'll do to keep it from bothering them"
          ></textarea>
        </label>
      </div>
      <p class="muted">
        "You can't reword it afterward, so that neighbors agree to just what they read."
      </p>
    </div>
    <div class="stack">
      <DirectionBoxes
        legend="Who does it affect?"
        fixed={@rule.reach}
        picked={@picked}
        on.pick={@draft.picked.set(value)}
      />
      <Diagram tiles={@tiles} label="Who will be asked"/>
      <div class="row">
        <p role="status">{audience(@ticked, diagram.awaited(@tiles))}</p>
        <button class="primary end">"Send the request"</button>
      </div>
      <drafts.Autosave name="request"/>
    </div>
  </form>
}

fn audience(reach: Reach, labels: [Text]) -> Text {
  if reach.is_empty() { return "No direction is ticked yet." }
  if labels.is_empty() {
    return "Nobody lives there, so it goes straight to the manager."
  }

  "This goes to {locale.list(labels)}."
}
