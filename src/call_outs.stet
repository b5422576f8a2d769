// What a warden does for the homes that trust them.
import server/backend { Tx }
import ./opening
import ./state { State }

export mutation reveal_code(edit db: State, edit tx: Tx, home_id: Text) -> Text {
  // Otherwise the reply would be stored, and a repeat of the request could fetch the code again
  // with no record, even after the river had fallen.
  tx.mark_response_secret()
  opening.open_key_box(edit db, edit tx, home_id)
}
