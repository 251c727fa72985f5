// Each reason why a command may be refused, with what the player is told.

pub table Refusal   | message: Str {
  unknown_command   | "that isn't a command. Type help."
  line_too_long     | "that line is too long."
  bad_name          | "a name is 1 to 16 letters or digits."
  in_a_room         | "you're in a room already. Type leave first."
  not_in_a_room     | "you aren't in a room. Type join ROOM NAME."
  room_full         | "that room is full."
  name_taken        | "somebody in that room has that name."
  too_many_joins    | "that room has had too many joins. Try again in a minute."
  bad_resume        | "name a room and your key, as in resume ROOM KEY."
  wrong_key         | "that key doesn't fit a race in that room."
  too_many_resumes  | "you've resumed too often. Try again in a minute."
  bad_add           | "name a computer, as in add NAME [easy|hard]."
  bad_remove        | "name a computer, as in remove NAME."
  no_such_computer  | "no computer here has that name."
  nothing_to_say    | "give some words, as in say good luck."
  not_plain_text    | "say takes plain text only."
  gives_away_key    | "that has your key in it. Keep it to yourself."
  said_too_much     | "you've said too much. Try again shortly."
  no_such_floe      | "there's no such floe."
  blocked_by_land   | "land blocks that shove, and nothing moves."
  strands_a_whale   | "that shove would leave a whale with no open water in reach."
  no_such_whale     | "you have no such whale at sea."
  not_open_water    | "that isn't open water."
  too_far           | "that's farther than the whale's breath."
  place_taken       | "a whale is breathing there already."
  not_your_turn     | "it isn't your turn."
  too_late_to_shove | "you get one shove a turn, before you swim."
  has_swum          | "that whale has swum this turn."
  bad_seed          | "a sea's number is from 0 to 999999."
  race_is_on        | "a race is on already."
  no_race           | "no race is on. Type start."
  no_such_player    | "nobody of that name is racing here."
  bad_shove         | "name a floe and a direction, as in shove K east."
  bad_swim          | "name a whale and a cell, as in swim 1 c5."
  only_watching     | "you're only watching this race."
}
