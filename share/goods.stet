// What can be sold. An item's kind gives it a picture, and a category on the board.

pub table Category | label: Str {
  food             | "Food & drink"
  fashion          | "Fashion"
  electronics      | "Electronics"
  home             | "Home"
  gifts            | "Gifts & hobbies"
}

pub table Kind      | label: Str          | category: Category {
  staples           | "Rice & staples"    | :food
  coffee            | "Coffee & tea"      | :food
  snacks            | "Cookies & snacks"  | :food
  other_food        | "Other food"        | :food
  clothes           | "Clothes"           | :fashion
  shoes             | "Shoes"             | :fashion
  bags              | "Bags"              | :fashion
  accessories       | "Accessories"       | :fashion
  phones            | "Phones"            | :electronics
  computers         | "Computers"         | :electronics
  audio             | "Audio"             | :electronics
  other_electronics | "Other electronics" | :electronics
  kitchen           | "Kitchen"           | :home
  furniture         | "Furniture"         | :home
  appliances        | "Appliances"        | :home
  decor             | "Decor"             | :home
  hampers           | "Hampers & gifts"   | :gifts
  beauty            | "Beauty"            | :gifts
  toys              | "Toys"              | :gifts
  books             | "Books"             | :gifts
  other             | "Anything else"     | :gifts
}
