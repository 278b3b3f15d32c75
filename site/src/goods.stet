// What each bay holds.
import ./floor { Bay }

// An ordinary good neither crushes nor gets crushed.
pub type Handling = fragile | ordinary | heavy

// The packaging and the color only decide how a good is drawn.
pub type Packaging = tins | bottles | sack | cartons | bags | tray | loaf | rolls

pub data Good { title: Literal, handling: Handling, packaging: Packaging, color: Literal }

fn good(title: Literal, handling: Handling, packaging: Packaging, color: Literal) -> Good {
  Good { title, handling, packaging, color }
}

pub table good_in(bay: Bay) -> Good {
  :a1 => good("Crackers", :fragile, :cartons, "#f2c14e")
  :a2 => good("Crisps", :fragile, :bags, "#f29e4c")
  :a3 => good("Peanuts", :ordinary, :bags, "#cfa36b")
  :a4 => good("Toffees", :ordinary, :bags, "#c9a0dc")
  :b1 => good("Tomato tins", :heavy, :tins, "#cf5a45")
  :b2 => good("Stock cubes", :ordinary, :cartons, "#a9c46c")
  :b3 => good("Bean tins", :heavy, :tins, "#2f9c95")
  :b4 => good("Soup tins", :heavy, :tins, "#5b7fb8")
  :c1 => good("Meringues", :fragile, :tray, "#f9cfdc")
  :c2 => good("Eggs", :fragile, :tray, "#f3dcb8")
  :c3 => good("Raisins", :ordinary, :bags, "#a5739c")
  :c4 => good("Flour", :heavy, :sack, "#ddd3bd")
  :d1 => good("Bread", :fragile, :loaf, "#e0a55e")
  :d2 => good("Peaches", :fragile, :tray, "#ffa877")
  :d3 => good("Onions", :ordinary, :tray, "#b86f92")
  :d4 => good("Potatoes", :heavy, :sack, "#a98358")
  :e1 => good("Light bulbs", :fragile, :tray, "#fff2a1")
  :e2 => good("Sponges", :ordinary, :cartons, "#8fd3b6")
  :e3 => good("Kitchen roll", :ordinary, :rolls, "#eef2f5")
  :e4 => good("Detergent", :heavy, :bottles, "#7b6fc9")
  :f1 => good("Coffee", :ordinary, :bags, "#96684c")
  :f2 => good("Water", :heavy, :bottles, "#7cc3e8")
  :f3 => good("Tea bags", :ordinary, :cartons, "#6fae7c")
  :f4 => good("Lemonade", :heavy, :bottles, "#d5d94f")
}
