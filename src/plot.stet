// Everything that could happen tonight. Each file in plot/ is one tree of troubles and mercies.
//
// The lines may be told in many orders, so they keep to these rules:
// - A trouble's setup says again what caused it, since that may have been a page ago.
// - A helper's introduction may come between the setup and the deed, so a deed names whom or what
//   it means. story/deeds.tests lists the exceptions, and what each "it" and "them" stands for.
// - Only a scene's own mercies say where he is. The others may happen after he has arrived.
// - A clue's source says what its guess rests on: his account, or something that reached her room.
// - Staff may have had only a whisper, so their deeds need no nose. The doorman and the
//   receptionist are the exceptions, since they always smell it first.
// - An account of a smell lists the places that it carries to within the minute.
// - No account says why anyone did anything, except wrongly.
// - A caption has up to five words, and no other mercy has the same one.
import ./cast { Cast }
import ./plot/complaint
import ./plot/desk
import ./plot/detours
import ./plot/elevator
import ./plot/last_door
import ./plot/lounge
import ./plot/manager
import ./plot/porch
import ./plot/waiting
import ./trouble { Plot }

pub fn for_cast(cast: Cast) -> Plot {
  Plot {
    scenes: Map.of_pairs([
      (:porch, porch.parcel_at_the_door(cast)),
      (:desk, desk.key_needed(cast)),
      (:armchair, lounge.cardigan_slips(cast)),
      (:elevator_doors, waiting.crowd_coming(cast)),
      (:elevator, elevator.shut_in(cast)),
      (:wrong_floor, detours.wrong_door(cast)),
      (:stairs, detours.out_of_breath(cast)),
      (:last_door, last_door.no_hand_free(cast)),
    ]),
    objections: Map.of_pairs([
      (:neighbor, complaint.guest_complains(cast)),
      (:manager, manager.manager_stirs(cast)),
    ]),
  }
}
