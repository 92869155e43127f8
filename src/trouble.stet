// What a plot is made of. A trouble is answered by a mercy, which may lead to another trouble.
import ./cast { Role }
import ./hotel { Draught, Place }
import ./route { Scene }

// The trouble that each scene brings, and the trouble that some people make when they smell it.
pub data Plot { scenes: Map<Scene, Trouble>, objections: Map<Role, Trouble> }

// Something that will give him away, or get a helper into hot water, unless someone steps in.
pub data Trouble {
  place: Place,
  setup: Text,
  ties_up: Role? = none,  // Who can't help with anything else while it lasts.
  mercies: List<Mercy>,   // One of these is chosen.
}

pub data Mercy {
  helper: Role,
  caption: Text,  // What the picture calls it.
  weight: F64 = 1.0,
  place: Place? = none,  // Where it's done, if that isn't where the trouble is.
  deed: Text,
  account: Text? = none,            // What he made of it, if he saw or heard it.
  carries_to: List<Place>? = none,  // Where he has to be for that, or none if anywhere will do.
  clue: Clue? = none,
  effect: Effect = :nothing,
  leads_to: Trouble? = none,
}

// The mercy as it goes in the diary if he's in `place`. He has no account of what didn't reach him.
pub fn Mercy.witnessed_from(self, place: Place) -> Mercy {
  is_too_far = @carries_to is some(places) and not places.has(place)
  if is_too_far { Mercy { ..self, account: none } } else { self }
}

// How she can guess a mercy, and what she writes.
pub data Clue { source: Source, guess: Text, note: Text }

// What a guess rests on. She can only make it if that got to her.
pub type Source =
  | his_account       // What he made of this mercy.
  | account_of_cause  // What he made of the mercy that made this one necessary.
  | the_duct          // A smell or a sound that came up the duct.
  | her_room          // Anything else that she could hear, see or feel there.

// What a mercy does to the air.
pub type Effect = nothing | opens(Draught) | shuts(Place)
