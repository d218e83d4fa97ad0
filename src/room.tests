import ./samples { men, women }

const woman = Guest { patient: 0, group: women, is_isolated: false }
const other_woman = Guest { patient: 1, group: women, is_isolated: false }
const man = Guest { patient: 2, group: men, is_isolated: false }
const isolated_woman = Guest { patient: 3, group: women, is_isolated: true }

fn room_holding(guest: Guest, restriction: Restriction) -> Room {
  var room = Room.new(0, restriction, 2)
  room.promise(0, guest)
  room
}

test "a promise keeps a one-group room for that group" {
  room = room_holding(woman, :one_group)
  expect room.accepts(other_woman) and not room.accepts(man)
  expect room.accepts(man, without: woman.patient)
}

test "groups share a mixed room" { expect room_holding(woman, :mixed).accepts(man) }

test "a room for one group refuses another while it's empty" {
  room = Room.new(0, :only(women), 2)
  expect room.accepts(woman) and not room.accepts(man)
}

test "an isolated patient shares with nobody" {
  restriction: Restriction = each(:mixed, :one_group, :only(women))
  expect not room_holding(isolated_woman, restriction).accepts(woman)
  expect not room_holding(woman, restriction).accepts(isolated_woman)
}

test "a closed room takes nobody, and only its unpromised beds count as closed" {
  var room = room_holding(woman, :mixed)
  room.set_closed(true)
  expect not room.accepts(other_woman)
  expect room.beds.map(bed => room.state_of(bed)) == [:reserved, :closed]
}

test "a bed is dirty between patients, even once it's promised" {
  var room = room_holding(woman, :one_group)
  room.send_for_patient(0)
  expect room.state_of(room.beds[0]) == :reserved
  room.fill(0)
  expect room.state_of(room.beds[0]) == :occupied
  room.vacate(0)
  room.promise(0, man)
  expect room.state_of(room.beds[0]) == :dirty
  room.start_cleaning(0)
  expect room.state_of(room.beds[0]) == :dirty
  room.finish_cleaning(0)
  expect room.state_of(room.beds[0]) == :reserved
  room.withdraw_promise(0)
  expect room.state_of(room.beds[0]) == :free
}
