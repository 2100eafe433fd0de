// The cells of a listing, just as the seller wrote them. `line` is where it starts in its file.
pub data Listing {
  line: Int = 0,
  id: Text = "",
  location: Text = "",
  area: Text,
  sides: Text = "",
  price: Text = "",
  unit_price: Text = "",
}
