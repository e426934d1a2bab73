// How each kind of item is named and pictured.
import icons { Drawing }
import ../../src/state { Kind }

pub table label(kind: Kind) -> Str {
  :clothing => "Clothing"
  :flask    => "Flask or mug"
  :eyewear  => "Glasses"
  :footwear => "Footwear"
  :gadget   => "Gadget"
  :bag      => "Bag"
  :tool     => "Tool"
  :other    => "Something else"
}

pub table picture(kind: Kind) -> Drawing {
  :clothing => icons.shirt
  :flask    => icons.coffee
  :eyewear  => icons.glasses
  :footwear => icons.footprints
  :gadget   => icons.watch
  :bag      => icons.backpack
  :tool     => icons.wrench
  :other    => icons.tag
}
