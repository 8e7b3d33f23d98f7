// The files that the tests save to, and what they hold.
import ../archive { Saved }
import ../files { Files }
import ../layout { Layout }

pub fn plant_files() -> Files { Files { mix: "week.csv", folder: "plant" } }

pub fn saved_layouts() -> List<Saved> { plant_files().read_archive().layouts }
pub fn saved_names() -> List<Text> { saved_layouts().map(saved => saved.name) }

pub fn named(name: Str, take layout: Layout) -> Saved { Saved { name, layout: Frozen.of(layout) } }
