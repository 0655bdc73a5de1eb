// Why a move can't be made, or a field begun. What's refused changes nothing.
pub table Refusal   | reason: Str {
  already_dug       | "That layer has been dug already."
  destroyed         | "That layer has been destroyed."
  covered           | "The layer above it has to come off first."
  fenced_off        | "It's protected until 2006."
  not_threatened    | "No announced threat would take a layer here."
  no_sample         | "No sample was kept from that layer."
  not_invented      | "That method hasn't been invented yet."
  already_read      | "That sample has been read that way already."
  not_frozen        | "DNA survives only in samples that were frozen fresh."
  already_published | "That has been published already."
  unsupported       | "The recorded finds don't support that yet."
  already_surveyed  | "That's been done here."
  store_full        | "The store has no free shelf."
  no_time           | "There are too few weeks left this season."
  no_money          | "There isn't enough money."
  century_over      | "The century is over."
  no_such_field     | "Enter a number from 1 to 999, in digits alone."
  no_going_back     | "You're on that field, and what's been done to it can't be undone. Choose another."
  out_of_date       | "The game has moved on in another tab, so nothing was done."
}
