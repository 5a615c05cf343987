// An issued permission, as a certificate to keep or print.
import icons { Icon }
import locale
import time { Date }
import ../../src/requests { Detail }
import ./words

pub view Permit(detail: Detail, ends: Date?) {
  issuing =
    detail.messages.first_where(message => message.event is :decided(:permitted(_))) else return
  asked = detail.basis.asked

  <article class="permit" aria-label="Permission">
    <header>
      <Icon name={icons.stamp}/>
      <p>"{detail.building} · Permission for {detail.summary.apartment}"</p>
      <button class="ghost icon end" aria-label="Print" on.click={Window.print()}>
        <Icon name={icons.printer}/>
      </button>
    </header>
    <h2>{detail.summary.subject.title}</h2>
    <dl>
      <dt>"Last day"</dt>
      <dd>{ends.map(last_day => locale.date(last_day, :long)) else "No end date"}</dd>
      <dt>"Affects"</dt>
      <dd>"Those {detail.summary.subject.reach.in_words()}"</dd>
      if not detail.rule_wording.is_blank() {
        <dt>"Exception to"</dt>
        <dd class="written">{detail.rule_wording}</dd>
      }
      <dt>"Agreed by"</dt>
      <dd>
        if asked.is_empty() { "Nobody had to be asked" } else { {words.labels(asked)} }
      </dd>
      if not issuing.note.is_blank() {
        <dt>"Conditions"</dt>
        <dd class="written">{issuing.note}</dd>
      }
      <dt>"Issued by"</dt>
      <dd>"{issuing.author}, {locale.date(issuing.day, :long)}"</dd>
    </dl>
  </article>
}
