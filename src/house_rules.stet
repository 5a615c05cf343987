// Each topic's rule, which a manager sets.
import calls { Seen }
import server/backend { Tx, User }
import ../share/geometry { Reach }
import ../share/subject { Note, Topic }
import ./access
import ./directions
import ./state { HouseRule, State }
import ./terms

// What a manager enters, and residents read.
pub data Rule { wording: Note, reach: Reach }

fn Rule.new(saved: HouseRule) -> Rule { Rule { wording: saved.wording, reach: saved.reach } }

pub data TopicRule { key topic: Topic, rule: Rule }

export query list(user: User, db: State) -> List<TopicRule> {
  claim succeeds == (terms.manages(user) or terms.is_resident(db, user.id))

  access.check_belongs(db, user)
  Topic.all.map(topic => TopicRule { topic, rule: Rule(db.house_rule(topic)) })
}

export mutation change(
  user: User,
  edit db: State,
  edit tx: Tx,
  topic: Topic,
  seen: Seen<Rule>,
  rule: Rule,
) {
  access.check_manages(user)
  saved = db.house_rule(topic)
  seen.check_unchanged(
    Rule(saved),
    message: "This rule has changed since you saw it. Have a look, and try again.",
  )

  db.house_rules.put(topic.name, HouseRule { wording: rule.wording, reach: rule.reach })
  directions.follow_rule(user, edit db, edit tx, topic, rule.reach.minus(saved.reach))
}
