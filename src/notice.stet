// What the team is told about a link.
import json { Json }
import uuid
import ./link { Reason, State }

pub data Notice { id: Text, link: Text, state: State, reason: Reason, at: Moment }
pub Notice is Json

pub fn Notice.new(link: Str, state: State, reason: Reason, at: Moment) -> Notice {
  claim result == Notice { id: result.id, link, state, reason, at }

  Notice { id: "{uuid.v4(Random.bytes(16))}", link, state, reason, at }
}
