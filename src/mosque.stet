// The mosque's name, and the time zone that decides what day it is there.
import calls { Edit }
import tzdata
import server/backend { User }
import ./access
import ./state { Mosque, MosqueName, State }

// The zone is none while its field is blank.
pub data Details { name: MosqueName, zone: Text? }

fn details_of(mosque: Mosque) -> Details { Details { name: mosque.name, zone: mosque.zone } }

export query name(db: State) -> Text by anyone { db.mosque.name }

export query details(user: User, db: State) -> Details {
  access.permit(user, :set_up)
  details_of(db.mosque)
}

export query zones(user: User) -> List<Text> {
  access.permit(user, :set_up)
  tzdata.names()
}

export mutation update(user: User, edit db: State, change: Edit<Details>) -> Details {
  access.permit(user, :set_up)
  typed = change.over(details_of(db.mosque))
  if typed.zone is some(zone) and tzdata.load(zone) is not none {
    db.mosque = Mosque { name: typed.name, zone }
    return typed
  }

  fail calls.invalid("Choose a time zone from the list.", field: "zone")
}
