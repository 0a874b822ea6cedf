// How a route or a reply travels.

import bytes { Bytes }
import json { Json }
import shardmap { Reply, Route, ShardMap }

pub type Link = direct | as_json | as_bytes

data RouteMessage is Json, Bytes { route: Route }
data ReplyMessage is Json, Bytes { reply: Reply<Int, Int?> }

fn Link.carry<T: Json + Bytes<bytes.Anywhere> + Copy + Owned>(self, message: T) -> T {
  match self {
    :direct => message
    :as_json => json.decode<T>(json.encode(message))
    :as_bytes => bytes.try_decode<T>(bytes.encode(message)) else panic("it didn't read back")
  }
}

pub fn Link.put(self, edit map: ShardMap<Int, Int>, route: Route, key: Int) -> Reply<Int, Int?> {
  reply = map.put(@carry(RouteMessage { route }).route, key, key, weight: 1)
  @carry(ReplyMessage { reply }).reply
}
