# Buy It Again Basket

Paste your past grocery orders, and this page works out what you're running out of and fills a basket that lasts until your next delivery. It has no server, and what you paste stays in your browser. It's written in Stet, whose pages are experimental, and has only been tried in Chromium.

    stet run --watch    # serves it at http://127.0.0.1:8080, with Node 22.15 or later
    stet prove          # proves the claims
    stet test           # runs the tests, some of them in Chromium
    stet release        # writes the site to site/dist

## Using it

It opens on a sample household, so you can try everything first.

1. **Paste your orders.** A preview shows what was read, and lists every line that was left out, with the reason.
2. **Drag the van** to your next delivery, up to ten calendar weeks ahead. For a margin beyond it, give some "Spare days". Press a week, coming or past, to mark it as away. Each picture marks when something runs out. Where they're crowded, press the count for the rest, or "See their names" for all of them.
3. **Check the lines.** Each explains its quantity. Change the quantity or the size, or press the amount that's left to correct it, say how long it keeps, or join two names for one product.
4. **Bring long-lasting goods forward** to earn free delivery, on your own shop's terms. If that takes some food, the page first asks how long it keeps. Then copy the shopping list.
5. **Press "I ordered this"** once you have, and the page stops asking for those things. Your recorded orders are listed under the basket. When you paste the shop's own copy of one, it takes that one's place.

A history can be CSV or spreadsheet rows, where "Price" is for one pack and "Total" is for the line:

    Date,Item,Quantity,Price
    2026-11-05,Coffee beans 250 g,2,6.80

It can also be copied from emails. There the last price is for the whole line, unless it says "each" or comes right after "@":

    November 5, 2026
    2 x Coffee beans 250 g  $13.60

## The rules that it keeps

The proofs take your orders as they were read. Reading them, and so telling which lines are one product, is only tested, and a misread label can defeat any rule here.

**A product that was bought only once is never added on a guess.** It's proved that if all of a product's purchases, under all of its names, are on one day, its line has no packs but those that you set by hand. The same goes if all that you paid for are on one day, and the rest were free. Recording it again changes nothing: it's proved that nothing is suggested until you paste another order of it.

- The limit: two things are one product, which you can't part, if their names differ only by a final "s" or an accent, as "Peppers" and "Pepper" do, or only in a measure beside a count, as 13 and 55 gallon trash bags do. And one purchase that's in two emails with different dates counts as two.

**Different package sizes of one product count toward the same supply.** It's proved that every purchase that was read is in just one product, whatever its size, and that every product has just one line.

- Each product is measured by one of the packs that you bought, up to its latest pasted order: one with a weight or volume if there is one, and otherwise one with a count. It's proved that a pack in the same kind of measure adds what it holds, and that a count of pieces adds their weight if the measuring pack gives a weight per piece. Any other pack counts as the measuring pack does.
- Sheets can't be compared with rolls. If a product has packs in rolls, it's proved that a pack counted only in sheets is never its measuring pack, and counts as that one does. So do rolls that you record for a product that's measured in sheets.
- Whenever a pack in a product's recent orders has its size assumed in that way, its line says which pack was counted as what. It's proved that the list of those sizes misses none, and showing it is tested. The limit: "Detergent 92 fl oz, 64 loads" beside "46 fl oz" counts as 46 fl oz until you correct your orders, and beside "2 x 46 fl oz" each load is taken for a bottle, with no notice.
- Each weight and volume is proved to be within 0.002% of its legal definition, and a label's number to be converted by its unit.
- Joining names is proved to put their purchases in one product, to part the names that you take off, and to leave other products' names alone.
- Telling the name from the size, which word means which unit, whose pints they are, what's in rolls or sheets, and multiplying out "12 x 85 g" are only tested.

**Nothing is brought forward if it's expected to expire before you would use it.** That goes for spare packs, and for those that are bought early to save the fee. It's proved that a line with either has a shelf life, yours or a guess, and that you'd finish what's at home and the whole line before the new packs expire, at the estimated pace. For early packs, that shelf life is proved to be at least 60 days.

- That shelf life is proved to be the one that "Keeps for" has, if there is one. Joining names is proved to keep the shortest that you gave for any of them. A number that you then type, or a blank, overrules theirs while they stay joined.
- A name that you take off gets back the shelf life that you gave it, or none. So does the product that's left, unless you typed a new number for it while they were joined, or as you joined or parted them. Leaving the field as it's filled in isn't typing one, but emptying it leaves the product with none. Any names that stay joined still go by the shortest.
- It's proved that merely joining a product to another and parting them changes neither's shelf life, unless the one that you join brings other names with it. Longer runs of joining, typing and parting are tested against a model, and telling whether you typed is only tested.
- The limit: while they're joined, a name with no shelf life goes by another's. If you join UHT milk, with your 180 days, to fresh milk with none, the fresh milk has the 180 days until you part the two. What was saved for joined names before this rule stands as the product's own, so check "Keeps for" when you part those. And if you join a product whose number overruled one of its names, that name goes by the same number until you take it off too.
- If a name leaves your history, and a label seems to be the same product under a shorter name, its shelf life and joined names move to that product. It's proved that the move keeps joined names together, and that the shelf life arrives no longer than it was. That it picks the right product, and joins no other names, is only tested. Nothing moves back if the old name returns.
- Guessing a shelf life from a name is only tested. Joined names get the shortest guess, and no long one if any of them says that it's chilled. A product with an unfamiliar name isn't brought forward until you say how long it keeps.

**No food is brought forward unless you've said how long it keeps.** That's food for people or pets, and household goods that are joined to one. It's proved that a product with nothing under "Keeps for" has no spare or early packs if any of its names reads as food. Other household goods go by their guess, and all guesses still give the warnings about expiry.

- If the fee can be saved without a guess about food, it's proved that you're asked nothing. If it can be saved only by trusting such guesses, it's proved that you're asked about just the foods that the cheapest way would need, and never about one whose shelf life you gave.
- Each question shows the guess in days, whether or not bringing goods forward is on. "Yes" saves it as if you'd typed it under "Keeps for", or you give your own number. The offer is then worked out again, and may ask about another food. That's only tested.
- Telling food from household goods by name is only tested. The limit: food for people whose name has a phrase for household goods, such as "Laundry Day coffee", is taken for those. A food with no guess isn't asked about, so give its days under "Keeps for".
- The limit on packaging: it's no part of a name, so fresh "Salmon 400 g" goes by the shelf life that you gave for "Salmon 200 g tin".

**The basket lasts until the date.** It's proved that, for a product with an estimate, the needed packs last for all the days at home, and that one fewer wouldn't. That's at the estimated pace, and if nothing spoils.

- The pace and what's left are proved to follow from your purchases, your count and your weeks away, as "How it decides" says. It's proved that all of the shop's copy stands for presses of the order that it replaces, and that a count on the copy's day includes what stands for an earlier press. Which press a product goes with, and that counting before or after pasting comes to the same, are only tested. See "The limit on counts".
- Marking a week is proved to change its seven days and no others, as long as the saved calendar hasn't been edited by hand. A coming date that you pick on the strip is proved to be the one that's used.
- It's proved that a product has an estimate unless its orders are too few or too close together, its amounts can't be right, or you seem to have stopped buying it. That last is proved to take at least 60 days at home without an order or a count. The rest of the rule on stopping is only tested.

**Spare days only add packs, and the fewest that last.** It's proved that a line has no spare packs with no spare days, or beside a quantity that you set, and that one spare pack fewer wouldn't last through your spare days at home. It's proved that a product with an estimate does last through them, unless you set its quantity, or one of the rules under "Spare days" keeps its next pack out.

- It's proved that, before anything is bought early, a line has the same size, needed packs and quantity set by hand as with no spare days, and that its pace is worked out without them.
- That the van doesn't move, that baskets with no spare days are as they were before there were any, and the field itself are only tested.

**The totals are right.** It's proved that each line is priced at what you last paid for its size, and not at nothing if you've recently paid for the product, that the goods are the sum of the lines, and that the fee is added just when something is ordered and the goods fall short of free delivery.

- Sizes go by how they're shown, so "1 L 12 ct" and "250 ml 12 ct" are both "12 ct", at the later price. Working out a pack's price from a line's total, to the nearest cent, is only tested.

**Buying early always earns free delivery, for the least money.** It's proved that if buying packs early can save the fee, without a guess about food, you're offered the cheapest set that does. They go on top of the needed and spare packs, in the size that each line has, and may cost far more than the fee. Nothing else about the basket changes, and nothing is added until you turn it on.

**Recording the basket as suggested empties it, and changes no pace.** That's tested on generated households, over several recordings with pastes, counts, spare days and weeks away between them. These steps of it are proved one by one, but not that they add up to the whole rule:

- Recording adds just the basket's lines, with their products, sizes, quantities and prices, to one order of today, and changes no other. Which of today's orders that is, is only tested.
- Every pasted purchase counts, and so does each line of each recorded order that isn't replaced or dated after today, once. Nothing else does.
- A product's pace, sizes and prices go by its orders up to its latest pasted one. If those stay the same, and it has an estimate before and after, a purchase that's recorded today leaves its pace as it was, and adds just what it holds to what's left, unless your count already includes it.
- Once a suggested line is recorded and added to what's left in that way, its product needs no more packs that day, spare or not, in any size. That's with the same van, spare days, weeks away and shelf life.
- The limit: recording over 1,000 tonnes of a product takes away its estimate, as pasting that much does.

**A pasted order replaces at most one recorded order.** That's proved, and so is that the recorded order is from that day or the six before, and wasn't recorded after the pasted one already counted. If several match, it's proved to replace the latest that no older pasted order has replaced.

- That the shop's copy is recognized as a match at all, by its date and half of the products, is only tested. So is that pressing "Keep both" stops it from replacing anything.

**Pasting a table again with its header, or an email again with its date, changes no quantity.** That's tested on generated mixes of both. It's proved that of lines that are alike, as many are kept as stand in the one table or email that has most of them, and the rest are marked as repeats. Finding where each table or email begins, telling which lines are alike and leaving out the marked ones are only tested.

**No picture on the strip covers another.** Each stands over its own day, at one of three heights. Given the number of days that a picture spans, it's proved that none covers another or the line down to its day, that no count covers another, and that each product that's listed as running out has one picture, or is counted once if there's no room for one.

- Listing what runs out, and drawing the pictures and counts at those sizes, are only tested, in windows from 320 to 1,280 pixels wide. So is the van, which drives below the dates and covers none.
- A picture spans two days, or four in a window of up to 832 pixels, where one that's a day from another is counted. A count stands over its first product's day, and takes in those of the next three days, or seven in a small window.

### Where the proofs stop

- They're about calls that return. That none panics is only tested, on generated histories with the largest and smallest sizes, quantities and prices that can be read.
- They start from the purchases that were read or recorded. It's proved that none of those is in the future, and that turning a line into a purchase keeps its date, quantity and size. The rest of reading a history is only tested.
- `Records.purchases_with`, in rules/records.stet, puts those two together, and that the page passes on its answer is only tested.
- They end at `basket_for` in rules/promises.stet, and for the questions about food, at `Basket.top_up` in rules/basket.stet. The page takes the same steps one at a time, and the page tests check after every event that it has the same basket.
- The claims share the code's constants, such as 60 days, 14 spare days and eight orders, so tests pin those.
- Picking the cheapest size, applying what you set by hand to its line, the usual gap between orders, the warnings, reading what you type, saving, and all that the page shows are only tested. Whole baskets are also tested against a model that lives through each day.
- Two conditions are checked at run time: a product has a purchase, and a basket isn't topped up twice.

## Spare days

"Spare days" takes a whole number from 0 to 14, which the basket follows as you type. It's saved when you press Enter or leave the field. Anything else is refused with a message, and the saved number stays. "Forget everything" sets it back to 0, and so does your first paste if you set it on the sample.

- On top of what's needed, each line gets the fewest packs that make it last that many more days at home after the next delivery. Weeks away use up none. They go in whether or not bringing goods forward is on, and even if nothing else is needed.
- A line keeps the size that it has with no spare days, and a quantity that you set by hand stands as it is.
- They're marked "spare", are priced, copied and recorded like other packs, and count toward free delivery. Packs that are bought early to save the fee go on top, and only those are marked "early".
- **Spare packs are brought forward, so the rules on expiry and on food come first.** A line gets only as many as you'd finish before they expire. It gets none if nobody knows how long it keeps, or if it's food and you haven't said, since a guess about food isn't enough. The line then says why it's short of your spare days.
- The 60 days are for early packs alone, so spare packs need only be finished in time.
- Recording the basket still empties it. So on the day that you record a product, if no more of it is needed, and another pack of the size that you recorded wouldn't be finished in time, it gets no spare packs in a smaller size either.
- The warning that food at home might have expired covers the spare days too.

## Recorded orders and overlapping pastes

**Recording.** "I ordered this" saves each line's product, size, quantity and price as today's order, and leaves your pasted text alone. It clears what you set by hand, and the van stays on its date. A second press that day adds to the same order, unless that's been replaced.

- The packs go on top of what you last said was left, and what you say afterwards includes them.
- A product's pace, sizes and prices go by its orders up to its latest pasted one, including any recorded on an earlier day. Its later recorded orders only add to what's left, and never give it a pace. For your usual gap, and for what you've stopped buying, a recorded order counts like any other.
- A product that's left only in recorded orders keeps its line, with their sizes and prices and no pace. One that you'd stopped buying comes back when you record it.
- Recorded orders follow joined names, and a line stays with the name that it was recorded under if you part them. "Forget everything" clears them, and your first paste clears those that you tried on the sample.
- The limit: "Remove" deletes a recorded order at one press, and has no undo.

**The shop's own copy wins.** All that's pasted for one day is one order. Oldest first, each replaces at most one recorded order: the latest that isn't yet replaced, is dated that day or up to six days before, and at least half of whose products it has. Joined names are one product. The whole recorded order then stops counting, for as long as the pasted one is in your history.

- An upcoming order replaces nothing until its day, and one that already counted when you recorded never replaces that record.
- The preview and the list say which is replaced by which. After "Keep both", that pasted order replaces nothing, until you take that back or remove the recorded order.
- The limit: a different order that shares half the products is taken for the copy, until you choose "Keep both". A copy that's dated a week later, or before the day that you recorded, or that has under half the products by the same names, counts as well, until you remove the recorded order. So does one that's dated the day that you recorded, if you'd already pasted an order for that day. The sample's dates move with today's, so after two weeks one of its orders may replace what you recorded on it.
- If you count after recording, your count includes that record's copy when it's dated the day of the count, whichever day you recorded on. That's all of the copy, even a product that you didn't record. So what's left is the same whether you count before or after pasting it.
- The limit on counts: a copy that's dated after your count goes on top of it, like any other order, since those packs may not have come when you counted. So does all that a copy has of a product, if between counting and pasting you recorded more of it, or a new order that the copy replaces instead. And so does an order of the count's day that you paste afterwards, if it replaces no record. If those packs had come, say what's left again.

**Overlapping pastes.** A new part of your history begins at each table's header, and at each line of an email that starts an order. Purchases are alike if they have the same date, name, size, quantity and price per pack, before any names are joined. They count as many times as they stand in the one part that has most of them. The later extras are left out, and the preview lists them as repeats.

- Sizes are compared by what they hold, so "0.5 kg" is "500 g", but "2 x 250 g" isn't.
- Text that's pasted again has no second say in which way round the dates are. A row with no date, just under a header, belongs to the order above, unless the same row has already come just under a header.
- The limit: two real orders on one day that share a line need one heading. So do two alike lines of an email that each begin with their date. Rows that are pasted again without their header count twice, and so does a purchase that two exports give different dates, names or prices. An item above its email's date joins the order before, each time that it's pasted.

## How it reads names

No reading of names is always right, so each of these is a simple rule with a limit. They're tested, and not proved.

**Charges.** A line is a charge if it states neither a pack size nor a quantity, and has one of these whole words, in any capitals: total, subtotal, tax, taxes, VAT, fee, fees, tip, shipping, delivery, discount, savings, coupon, voucher, refund, balance, payment, paid, Visa, Mastercard, Amex, PayPal. It's left out, the preview says why, and the rest of its order is read.

- "(2 items)" is neither a size nor a quantity, and nor are a card's four digits at the end. A name made only of words such as "Service charge" or "Delivery fee" is left out even with a quantity.
- A date in a charge, as in "Paid on Jan 6, 2027", is ignored. But a heading still starts its order: a line whose date comes before the word, one that begins with "Order", or a delivery's, as below.
- The limit: "Colgate Total $4.00" is left out until you write "1 x" before it, and a table's "Estimated tax" with a quantity of 1 is read as a product. So is "2 day shipping fees", whose number reads as a count, as in "12 eggs", and so are "Amount due", "You saved", "Cash" and "Bottle deposit", which have none of the words.

**Dates.** In an email, a line with a date starts an order. If the date is impossible, the items under it are left out and listed.

- That covers only the shapes that are noticed. Only a line with a date, or with a date's shape, can start or end an order. The shapes are a month's name next to a number, or with only "of" between them; exactly three numbers joined by "-", "/" or ".", where two have one or two digits and the other has at most four; and exactly two numbers of one or two digits, joined by "/". Any other line is an item, or is left out and listed by itself, and its order goes on.
- A date keeps its shape with a time or a second date tied to it, as in "2/1/2027-10:00" or "2/1-2/3", and with spaces round both slashes, as in "30 / 02 / 2027".
- The limit on shapes: an order number such as "12-34-5678" has one, and so does "2 may be substituted". "February the 2nd" and "02/2027" have none, so the items under them stay in the order before. So do those under a date whose numbers touch other marks or letters so that it isn't noticed, as in "February 2!" or "30FEB27". Below a table, an email's line is still taken for a row if its commas put a price in the table's column for one.
- A line with the word "delivery", a date, no price and no other charge's word is a heading, wherever that word stands. One that begins with "Delivery" or "Your delivery" and has a full date may name a sum too, but not at its end.
- A heading with a month and day but no year changes nothing if it follows a fully dated heading with no item between them. Otherwise its items are left out and listed. An item counts even if it's left out, so long as it has a price, a quantity, a weight or a volume.
- In an email, two digits are the year of a date with a month's name only if they're tied on by "-", "/" or ".", as in "04-Jan-27 at noon", or if no word or number follows them on the line. Otherwise the date has no year, so the 10 in "January 5, 10 to 11 am" is none. That doesn't go for tables, or for dates that are all numbers.
- The limit on years: "4 Jan 27 at noon" has no year, and nor has "4 Jan 27 Coffee $6.00". A line that ends in "January 5, 10" is dated 2010.
- Dates such as 4/1/2027 are all read the way round that leaves fewer impossible or over ten weeks ahead. If neither does, a box in the preview lets you choose. An upcoming order is left out until its day.
- A date that follows use by, sell by, best by, best before, return, returns, valid, expire, expires or expiry starts no order. Nor does one right after until, ends or exp in a line about delivery. Its line is left out and listed.
- The limit: any other date does start one, even the "10-10-10" in a fertilizer's name, or the one in "Book your next delivery for Feb 8, 2027". "Delivered 2/1 $54.20" is read as a product, and a time such as "10.30" at the end of a line as a price.

**Quantities and prices.** In an email, a quantity comes first on its line, or follows "Qty" or "Quantity". A pack's price before the total is no part of the name, if it has a currency's sign or follows "@". In a table, a column titled "Name" or "Pack" gives the product or the quantity only if no other does.

- "Qty" or "Quantity" and a number may stand anywhere before the price, in any capitals, with a colon or a full stop after the word, and in round brackets. None of that is part of the name, and the rest is read as a table's item is, so "9 Lives cat food 3 lb Qty 1" is one pack. Such a line states a quantity, for the rule on charges. If the number isn't a whole one from 1 to 999, or the line has two of these, it's left out and listed.
- A shelf life or a joined name that was saved while "Qty 2" was in the name follows its product. What's left and a quantity set by hand don't.
- The limit on "Qty": a quantity or a price on a line of its own isn't read, and nor is a quantity after the price, or one in a table's item. "Net quantity 500 g" is 500 packs, and "Estimated total Qty 4" is a product.
- A number of 100 or more before a name is a quantity only with an "x", so "365 Coffee 12 oz" is one pack. A smaller one is also a quantity if a size follows, as in "2 Soap 100 g". The 160 in "160 Tea Bags" is a size.
- The limit: "9 Lives cat food 3 lb" needs "1 x" before it, and "365 Eggs" is a pack of 365. What was saved for "365 Coffee" while it was read as "Coffee" doesn't follow it, since that may be another product, so give its shelf life and other names again.
- The limit on bullets: a "-", "•" or ">" before the quantity stays in the name, and the quantity is taken for the pack's, so "- 2 x Cat food 12 x 85 g" is one pack of 2 × 85 g. A numbered list's "1." stays in the name too.
- The limit on other ways of writing an email: "2 Coffee" and "3 Coffee", with no size, are two products, and so are lines with a bare quantity between the name and the price. "Cat food 12 x 85 g x 4" is one box, and a line that ends in "Save $2.00" costs $2.00. What's listed under "Out of stock" counts as bought.
- The limit on prices: "each" has to be in small letters, and "@" needs a space after it if its price ends the line. Otherwise the line is left out and listed, as is a row whose price has a no-break space before its "€".
- A quantity under a title that isn't known, such as "Amount", is taken to be 1, and a size under one, such as "Weight", is dropped. A column titled "Item #" is taken for the names, even beside "Description". A row counts even if its status is "Cancelled".
- The limit on cells: a unit in a column of its own is dropped, so 500 beside "g" is a count of 500. A row with a line break inside a quoted cell is left out and listed.

**Dishes and chilled food.** A food for people whose name has "with", "in", "and" or any "&" is never guessed to keep for 60 days or more. Nor is a food for people or pets whose name says "refrigerated" or "ready meal". In place of a long guess, its shelf life is unknown until you give one. Shorter guesses stand, as do those for household goods.

- The limit: "Fruit and nut muesli" and "M&S rice" aren't brought forward until you say how long they keep, and a chilled "Chicken tikka rice" has the guess for rice, and so no warning about expiry, until you correct it.

**Sizes.** A weight, a volume or a count is taken out of a label, and what's left names the product.

- A number, one word, and then rolls, bags, tablets, pods or capsules is the pack's count, unless the label gives another count or that word is a unit, such as "mg" or "ply". Only the number leaves the name, so "Andrex 16 Toilet Rolls" and "Andrex 2 Kitchen Rolls" stay apart. "2 x 9 Toilet Rolls" is 18, but "(Pack of 2)" is another count.
- Of two measures joined by a slash, as in "2.27L/4 pints", the first counts, and neither is part of the name.
- If a label gives a weight or volume and then pieces, as "2 x 250 g" or "250 g x 2", the first is their total, and the pack is the pieces. So "500 g (2 x 250 g)" is 2 × 250 g. A measure after a slash, or by itself in brackets, is only the one before it again, so "12 oz (340 g) x 2" is 2 × 12 oz. A count of something other than the pieces is for the whole pack, so "160 bags 500 g (2 x 250 g)" is 160 bags.
- The limit on totals: pieces need their "x", so "1.98 L (6 cans of 330 ml)" is 6 × 1.98 L. "2kg/500g x 4" is 4 × 2 kg, and "2 lb, 8 oz x 4" is 4 × 40 oz unless the pieces are in brackets. An order that you recorded while such a label was misread keeps that size until it's replaced or you remove it.
- "2 lb 12 oz" is 44 oz, and "2 x 12 x 330 ml" is 24 cans. Otherwise only the first measure, count or number of packs is used, so "12 x 85 g (Pack of 4)" is 12 pouches. But a count and a number of packs multiply, so "12 pack, 12 rolls" is 144.
- A full stop is always a decimal point, and a comma before three digits sets off thousands unless it follows a lone 0. So even among decimal commas, "1.000 g" is one gram, and "1,254 kg" is 1,254 kg.
- A pack of over 100 kg, 100 L or 100,000 items is left out and listed. That takes in "Bin bags 10 L 20 pack", which reads as 200 L, so write "20 ct".
- The only fraction that's read is "1/2" or "half" by itself, so "1 1/2 lb" and "½ gal" are misread.
- A label with both a count and a weight is counted, since the weight may be for one piece or for all, unless the count is "1 ct".
- Units may be spelled out, as in "fluid ounces", "kilograms" or "millilitres", or written "kgs", "gr" or "ltr".
- In a history in £, a pint is 568.26125 ml, a quart is two of those, and a gallon is eight. In any other they're American, and a fluid ounce always is. A count that was saved while they were all American keeps its milliliters, so give it again.
- A label that gives a number of rolls and of sheets is counted in rolls. So is a plain count of something whose name ends in "roll" or "rolls", as in "Kitchen roll 4 pack".
- Numbers that belong to a name stay there, as in "Diapers size 4" and "7 Up". A number right after "in" or "omega" does, as in "All in 1 Pods 120 ct", unless it's a weight or volume, as in "Tomatoes in 400 g tin" or "in 4 x 400 g tins". So does one right after "size", if the label gives another count, as the 44 in "Size 4 x 44" is. But after family, value, economy, bulk, jumbo, big, large, small, travel, snack, party, fun, bite or king, "size" is the package's, so "Family size 2 x 12 ct" is 24.
- The limit on those numbers: the 50 in "Plates 9 in 50 ct" stays in the name, unless a comma or a bracket sets it off. "Pack size 2 x 12 ct" is 12, and "Nappies Jumbo Size 4 x 44" and "Vacuum Size 4 Bags" are 4. What was saved while such a number was taken for the count doesn't follow its product, so give it again.
- The limit on "king size": "King Size 24 Toilet Rolls" gets no count, though "Family Size 24 Toilet Rolls" does. The same goes for snack, party, fun and bite size.
- The limit on the first measure: it may not be the size, so "Greek yogurt 15g protein 32 oz" is 15 g.
- The limit: with two words between, as in "Andrex 16 Soft Toilet Rolls", the number stays in the name, and each size is a product until you join them. And the 7 in "Formula 7 Cleaning Tablets" is taken for a count.
- A shelf life or a joined name that was saved while a size was part of the name follows its product. What's left and a quantity set by hand don't, and a count that was saved in sheets, for a label that gives rolls too, now reads as rolls, so give those again.

## How it decides

- The basket arrives today, and covers each day before the next delivery. That starts out at your usual gap between orders.
- The pace is what you bought before a product's latest pasted order, over the days at home from the first order to that one. Only the latest eight orders up to then count, and they have to span a week at home.
- The limit on the pace: a small order just after a large one multiplies it, since all of the large one is taken to have gone by then. An old free sample divides it, since the days are counted from the sample.
- A product stops being suggested once your orders have gone on without it for 60 days after it ran out, and for over twice as long as it had lasted. Saying what's left brings it back.
- The limit on stopping: after a long break, one order of anything can end every other product.
- Each purchase goes on top of what was left, which falls at the pace on each day at home, and stops at nothing.
- A count replaces the estimate of what's left from that day on. It doesn't change the pace. It's dropped once it's older than those eight orders. Joining or parting names clears it, and the dialog warns you first. If the product comes to be measured in something else, such as rolls in place of sheets, the count isn't used, and its line says so.
- A product gets no estimate if its recent orders come to over 1,000 tonnes or a billion items, or to over 100,000 of one of their packs. The first two limits also hold for what's been recorded since. Its line says to check them. A supply that outlasts all dates is shown to last until Dec 31, 9999.
- If a product leaves the history, each name that you joined to it is a product again, and keeps the shorter of the shelf lives that you gave for the two. The limit: those names still share that product's number, so one that you then give for one of them can hold for the others. A joined name that leaves the history stays joined, and its shelf life still counts until you type over it.
- A line has one size: the recent one that lasts the period for the least money, at the price that you last paid.
- The limit on sizes: a joined product may be listed in a size that its name isn't sold in, at the other name's price. "1 kg" and "1000 g" are two sizes, so a line may take the older price.
- What was free adds to the supply. But if you've paid for the product, a free pack isn't a second purchase, and if you've paid in its recent orders, it gives no size or price.
- A milliliter counts as a gram. A pack with no comparable size counts as the latest one with a weight or volume, or else the latest with a count.
- Needed packs that might expire get a warning and aren't removed. Food at home that might have expired also gets a warning, and still counts until you correct it. The limit: food that you've counted gets no such warning until you buy more, however old the count.
- Only packs that you'd open within 60 days at home after the next delivery are bought early, whatever your spare days. If they can't reach free delivery, none is.
- Quantities and sizes set by hand are cleared when you record an order, and when the date of the latest pasted order changes, by a paste or because an upcoming order's day has come. What you tried on the sample is cleared at your first paste.
- A history can be up to 500 KB, in one currency ($, £ or €). It can mix tables and emails. A file whose lines end in a carriage return alone gives no purchases, and lists nothing.
- If another tab changes the orders while you're editing them, the dialog warns you. A product's dialog doesn't, and saving it undoes any joining or parting of its names in another tab.

## The code

In site/src, rules/ has the estimates, the basket and their claims, and reading/ turns pasted text into purchases. Neither has vars or views, and rules/promises.stet is the place to start reading the claims. proofs/found, at the top, has saved proofs. state.stet has what's saved and what follows from it, and views/ draws the page.

It uses Stet's look, icons, dialog, toasts, tooltips, popovers, combobox, uploads and data_table. It leaves out widgets/range_slider, which is for two thumbs, so the van is the browser's own slider. The product lines, the receipt and the recorded orders are lists and not a data_table, since a line is a paragraph with a drawing, and the others are short sums with nothing to sort or filter.
