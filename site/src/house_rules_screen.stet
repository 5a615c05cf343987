// The rules that residents ask for exceptions to. A manager changes them here.
import calls
import icons { Icon }
import widgets/dialog { Dialog }
import ../../share/geometry { Side }
import ../../share/subject { Topic }
import ../../src/account
import ../../src/house_rules { Rule }
import ./layout { ChoiceFace, FormButtons, Shell }
import ./words

view HouseRulesScreen() at "/rules" in Shell {
  live me = await Server.account.me()
  live rules = await Server.house_rules.list()
  var opened: Topic? = none

  <title>"House rules"</title>
  <header>
    <hgroup>
      <h1>"House rules"</h1>
      <p>"What the building asks of everyone, and who has to agree to an exception."</p>
    </hgroup>
  </header>
  <ul class="house-rules">
    for row in @rules {
      name = words.topic(row.topic)
      <li class="card">
        <span class="topic-icon"><Icon name={name.icon}/></span>
        <div class="rule-text"><h2>{name.text}</h2><RuleText rule={row.rule}/></div>
        if @me.is_manager {
          <button
            class="small"
            aria-label="Change the rule for {name.text}"
            on.click={@opened = row.topic}
          >
            "Change"
          </button>
        }
      </li>
    }
  </ul>
  if @opened is some(topic) and @rules.first_where(row => row.topic == topic) is some(row) {
    <RuleDialog key={topic.name} topic={topic} rule={row.rule} on.close={@opened = none}/>
  }
}

pub view RuleText(rule: Rule) {
  if not rule.wording.is_blank() { <p class="written">{rule.wording}</p> }
  <p class="muted">{words.requirement(rule.reach)}</p>
}

view RuleDialog(topic: Topic, rule: Rule, on.close) {
  // An Edit wouldn't stop a manager who had opened the rule but not yet begun to type.
  live decision = calls.deciding_on(rule)
  var as_opened = rule

  <Dialog aria-label="Change a house rule" on.close={on.close()}>
    // allow(unchecked-edit): The Seen keeps this from replacing another manager's rule unread.
    <form
      on.submit={
        await Server.house_rules.change(topic, @decision.seen, form)
        on.close()
      }
    >
      <h2>{words.topic(topic).text}</h2>
      if rule != @as_opened {
        <div class="alert warning">
          <div class="rule-text">
            <p><strong>"This rule has just been changed to:"</strong></p>
            <RuleText rule={rule}/>
          </div>
        </div>
      }
      <div>
        <label>"Wording" <textarea rows="4" name="wording" value={rule.wording}></textarea></label>
      </div>
      <fieldset class="choices three">
        <legend>"Who has to be asked?"</legend>
        for side in Side.all {
          <label>
            <input type="checkbox" name="reach.{side.name}" checked={rule.reach.covers(side)}/>
            <ChoiceFace wording={words.side(side)}/>
          </label>
        }
      </fieldset>
      <p class="muted">
        "A direction that you add is also added to every undecided request on this topic, and stays there even if you take it out of the rule."
      </p>
      <FormButtons submit="Save" on.cancel={on.close()}/>
    </form>
  </Dialog>
}
