// One request, with its diagram, its conversation and whatever the user may do about it.
import icons { Icon }
import locale
import ../../src/requests
import ./answer_card { AnswerCard, NoAnswerCard }
import ./asked_before { AskedBefore }
import ./conversation_list { ConversationList }
import ./diagram { Diagram }
import ./layout { Shell }
import ./permit { Permit }
import ./status_card { StatusCard }
import ./words

view RequestScreen(id: Text) at "/requests/{id}" in Shell {
  live detail = await Server.requests.detail(id)
  live summary = @detail.summary
  live subject = @summary.subject

  <title>{@subject.title}</title>
  <header class="request-header">
    <span class="topic-icon"><Icon name={words.topic(@subject.topic).icon}/></span>
    <hgroup>
      <h1>{@subject.title}</h1>
      <p>
        "{@summary.asked_by} in {@summary.apartment} · {locale.date(@summary.asked_on)} · "
        "Affects those {@subject.reach.in_words()}"
      </p>
    </hgroup>
  </header>
  <div class="halves">
    <div class="stack">
      if @summary.status is :permitted(ends) {
        <Permit detail={@detail} ends={ends}/>
      } else if not @detail.rule_wording.is_blank() {
        <div class="rule-text quoted">
          <strong>"The house rule when this was asked"</strong>
          <p class="written">{@detail.rule_wording}</p>
        </div>
      }
      if not @subject.details.is_blank() { <p class="written">{@subject.details}</p> }
      <Diagram tiles={@detail.diagram} label="The neighbors' answers"/>
      <AskedBefore history={@detail.history}/>
    </div>
    <div class="stack">
      <StatusCard detail={@detail}/>
      if @detail.ballot is some(ballot) { <AnswerCard ballot={ballot} today={@detail.today}/> }
      if @detail.why_no_ballot is some(reason) { <NoAnswerCard reason={reason}/> }
      <ConversationList request_id={id} messages={@detail.messages}/>
    </div>
  </div>
}
