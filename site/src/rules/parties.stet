import json { Json }
import ./equipment { Count, PerKind }
import ./places { Place }
import ./postings { PartyId }

pub table Role | title: Str | pays_rent: Bool {
  grower       | "Grower"   | true
  buyer        | "Buyer"    | true
  depot        | "Depot"    | false
}

pub Role is Json

pub data Party is Json {
  key id: PartyId,
  name: Text,
  role: Role,
  place: Place,
  // What the party likes to have. A grower with less needs empties, and a buyer with more has some.
  working_stock: PerKind<Count> = equipment.nothing,
}
