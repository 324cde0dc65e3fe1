// What the site is made from, held in memory.
import ./recipe { Recipe }

pub type Source = recipe(Recipe) | file(Frozen<List<u8>>)

// Each key is a path below the source folder, such as recipes/soups/leek.recipe.
pub type Sources = Map<Text, Source>
