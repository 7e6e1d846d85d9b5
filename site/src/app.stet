import icons { Icon }
import ./views/line_list { LineList }
import ./views/receipt { Receipt }

view Page() {
  <div class="page">
    <header>
      <span class="logo"><Icon name={icons.shopping_basket}/></span>
      <hgroup>
        <h1>"Buy It Again Basket"</h1>
        <p>"What you're running out of, in the amounts that last until your next delivery."</p>
      </hgroup>
    </header>
    <main>
      <div class="order">
        <LineList/>
        <Receipt/>
      </div>
    </main>
  </div>
}
