// The apartment's earlier requests on the same topic.
import locale
import ../../src/requests { History }
import ./layout { StatusBadge }

pub view AskedBefore(history: History) {
  if history.newest.is_empty() { return }

  <section class="stack asked-before">
    <h2>"Asked before"</h2>
    <ul class="list">
      for summary in history.newest {
        <li>
          <div>
            <a href="/requests/{summary.id}">{summary.subject.title}</a>
            <small>
              "{locale.date(summary.asked_on)} · Those {summary.subject.reach.in_words()}"
            </small>
          </div>
          <StatusBadge status={summary.status}/>
        </li>
      }
      if history.left_over > 0 {
        <li class="muted">"and {history.left_over.with_commas()} more"</li>
      }
    </ul>
  </section>
}
