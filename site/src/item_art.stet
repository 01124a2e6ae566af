// The picture that stands for an item.
import icons { Icon }
import ../../share/goods { Kind }

pub view ItemArt(kind: Kind) {
  <span class="art art-{kind.category.name}"><Icon name={icon_for(kind)}/></span>
}

table icon_for(kind: Kind) -> icons.Drawing {
  :staples           => icons.wheat
  :coffee            => icons.coffee
  :snacks            => icons.cookie
  :other_food        => icons.soup
  :clothes           => icons.shirt
  :shoes             => icons.footprints
  :bags              => icons.handbag
  :accessories       => icons.watch
  :phones            => icons.smartphone
  :computers         => icons.laptop
  :audio             => icons.headphones
  :other_electronics => icons.plug
  :kitchen           => icons.cooking_pot
  :furniture         => icons.armchair
  :appliances        => icons.fan
  :decor             => icons.lamp
  :hampers           => icons.gift
  :beauty            => icons.flower_2
  :toys              => icons.puzzle
  :books             => icons.book_open
  :other             => icons.package
}

// An item's name in a table, as a link that covers its row.
pub view RowTitle(kind: Kind, name: Str, href: Href) {
  <span class="row-title"><ItemArt kind={kind}/><a class="row-link" href={href}>{name}</a></span>
}
