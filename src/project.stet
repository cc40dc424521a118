// A whole project file: the steel, the designs, and the piers that use them.
import ./designs { Design }
import ./outline
import ./piers { Pier }
import ./pours
import ./steel { Steel }

pub data Project { steel: Steel, designs: Map<Text, Design>, piers: Map<Text, Pier> }

pub fn read(text: Str) -> Project {
  file = outline.read(text).section(["stock", "stagger", "round", "diameter", "design", "pier"])
  var project = Project { steel: steel.read(file), designs: Map(), piers: Map() }
  for block in file.all(["design"]) {
    design = designs.read(block, project.steel)
    if project.designs.has(design.name) {
      fail block.mistake("design {design.name} is given twice")
    }

    project.designs[design.name] = design
  }

  for line in file.one_or_more("pier") {
    var pier = piers.read(line)
    if project.piers.has(pier.name) { fail line.mistake("pier {pier.name} is given twice") }
    design =
      project.designs.get(pier.design) else fail line.mistake("there's no design {pier.design}")
    pier.pours =
      pours.read(design.pouring, line.section(["joints"]).optional("joints"), pier.height)
    project.piers[pier.name] = pier
  }

  project
}
