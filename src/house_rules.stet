// Each topic's rule, which a manager sets.
import calls { Seen }
import server/backend { Tx, User }
import ../share/geometry { Reach }
import ../share/subject { Note, Topic }
import ./access
import ./directions
import ./state { HouseRule, State }
import ./terms

// What a manager enters, and residents read.
pub data Rule { wording: Note, reach: Reach }

fn Rule.new(saved: HouseRule) -> Rule { Rule { wording: saved.wording, reach: saved.reach } }

pub data TopicRule { key topic: Topic, rule: Rule }

export query list(user: User, db: State) -> List<TopicRule> {
  claim succeeds == (terms.manages(user) or terms.is_resident(db, user.id))
  claim if succeeds {
    every row in result {
      terms.has_rule(db, row.topic, row.rule.wording, row.rule.reach)
    }
  }

  claim if succeeds {
    every topic: Topic {
      any row in result { row.topic == topic }
    }
  }

  access.check_belongs(db, user)
  Topic.all.map(topic => TopicRule { topic, rule: Rule(db.house_rule(topic)) })
}

export mutation change(
  user: User,
  edit db: State,
  edit tx: Tx,
  topic: Topic,
  seen: Seen<Rule>,
  rule: Rule,
) {
  // It saves what was sent, over just what the manager saw, and leaves the other topics alone.
  claim if succeeds {
    terms.has_rule(old db, topic, seen.value.wording, seen.value.reach)
      and terms.has_rule(db, topic, rule.wording, rule.reach)
      and db.house_rules.differs_only_at(old db.house_rules, topic.name)
  }

  access.check_manages(user)
  saved = db.house_rule(topic)
  seen.check_unchanged(
    Rule(saved),
    message: "This rule has changed since you saw it. Have a look, and try again.",
  )

  db.house_rules.put(topic.name, HouseRule { wording: rule.wording, reach: rule.reach })
  directions.follow_rule(user, edit db, edit tx, topic, rule.reach.minus(saved.reach))
}
