// The species tree that a new server starts with. Experts extend it from there.
import ./state { State, Taxon }
import ./taxa

// Each is an id, its parent's id and a name. A parent comes before its members.
const below_animal: List<(Text, Text, Text)> = [
  ("mammal", "animal", "Mammal"),
  ("mustelid", "mammal", "Weasel family"),
  ("stoat", "mustelid", "Stoat"),
  ("weasel", "mustelid", "Weasel"),
  ("ferret", "mustelid", "Ferret"),
  ("rodent", "mammal", "Rodent"),
  ("mouse", "rodent", "House mouse"),
  ("rat", "rodent", "Rat"),
  ("ship-rat", "rat", "Ship rat"),
  ("norway-rat", "rat", "Norway rat"),
  ("kiore", "rat", "Kiore"),
  ("possum", "mammal", "Brushtail possum"),
  ("hedgehog", "mammal", "Hedgehog"),
  ("cat", "mammal", "Cat"),
  ("dog", "mammal", "Dog"),
  ("pig", "mammal", "Pig"),
  ("deer", "mammal", "Deer"),
  ("rabbit", "mammal", "Rabbit"),
  ("bat", "mammal", "Pekapeka (bat)"),
  ("person", "mammal", "Person"),
  ("bird", "animal", "Bird"),
  ("kiwi", "bird", "Kiwi"),
  ("brown-kiwi", "kiwi", "North Island brown kiwi"),
  ("little-spotted-kiwi", "kiwi", "Little spotted kiwi"),
  ("rail", "bird", "Rail"),
  ("weka", "rail", "Weka"),
  ("pukeko", "rail", "Pūkeko"),
  ("takahe", "rail", "Takahē"),
  ("parrot", "bird", "Parrot"),
  ("kaka", "parrot", "Kākā"),
  ("kea", "parrot", "Kea"),
  ("kakapo", "parrot", "Kākāpō"),
  ("reptile", "animal", "Reptile"),
  ("tuatara", "reptile", "Tuatara"),
]

const predators: List<Text> = ["mustelid", "rodent", "possum", "hedgehog", "cat", "dog", "pig"]

pub fn plant(edit state: State) {
  require state.taxa.size() == 0

  state.taxa.insert(taxa.nothing, Taxon { name: "No animal", ancestors: [], is_predator: false })
  state.taxa.insert("animal", Taxon { name: "Animal", ancestors: [], is_predator: false })
  for (id, parent, name) in below_animal {
    _ = taxa.save(edit state, id, parent, name, is_predator: predators.has(id))
  }
}
