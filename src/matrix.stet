// Where each person stands on each item that's in use.
import fields
import server/backend { User }
import ./register { Cover }
import ./state { Standing, State }
import ./team { Colleague }

// `standings` is in the order of the Matrix's `people`.
pub data MatrixRow {
  key code: Text,
  title: Text,
  left: Int,
  cover: Cover,
  standings: List<Standing>,
}

pub MatrixRow is fields.Fields

pub data Matrix { people: List<Colleague>, rows: List<MatrixRow> }

export query get(user: User, db: State) -> Matrix {
  people = team.colleagues(db, user, db.everyone(user).filter(id => db.is_active(id)))
  rows = register.summaries(db, user, db.in_use(user, db.codes(user))).map(summary => {
    item = db.item(user, summary.code)
    MatrixRow {
      code: summary.code,
      title: summary.title,
      left: summary.independent.size,
      cover: summary.cover,
      standings: people.map(person => db.standing(person.id, item)),
    }
  })

  Matrix { people, rows }
}
