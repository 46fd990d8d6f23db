// The register, as the page shows it.
import fields
import server/backend { User }
import ./records { Kind }
import ./state { State }

pub data Summary { key code: Text, kind: Kind, title: Text, source: Text? }

pub Summary is fields.Fields

export query list(user: User, db: State) -> List<Summary> {
  db.all_items(user).map(((code, item)) => Summary {
    code,
    kind: item.kind,
    title: item.title,
    source: item.source,
  })
}
