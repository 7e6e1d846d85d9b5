# Buy It Again Basket

Paste your past grocery orders, and this page works out what you're running out of and fills a basket that lasts until your next delivery. It has no server, and what you paste stays in your browser. It's written in Stet, whose pages are experimental, and it has only been tried in Chromium.

## Try it

Run `stet run --watch`, which needs Node 22.15 or later, and open http://127.0.0.1:8080. The page starts with a sample household. Press "Paste your orders", paste these rows, and press "Use these orders":

    Date,Item,Quantity,Price
    2026-11-05,Coffee beans 250 g,2,6.80
    2026-12-03,Coffee beans 250 g,2,6.80

The first 500 g lasted four weeks, so you use 125 g a week, and on any day from December 31, 2026 none is left. Your next delivery is taken to be four weeks away. The basket is **2 × Coffee beans 250 g**, which is $13.60, and with $6.95 for delivery it comes to **$20.55**. The same orders as emails give the same basket:

    November 5, 2026
    2 x Coffee beans 250 g $13.60

    December 3, 2026
    2 x Coffee beans 250 g $13.60

With your own orders, go on as follows.

1. **Check the preview** as you paste. It shows what was read, and lists each line that was left out, with the reason.
2. **Drag the van** to your next delivery. Give some "Spare days" for a margin, and press any week, coming or past, to mark it as away.
3. **Check the lines,** each of which explains its quantity. You can change the quantity or the size. Press the amount that's left to correct it, to say how long the product keeps, or to join two names for it.
4. **Bring long-lasting goods forward** to earn free delivery on your own shop's terms, and copy the shopping list.
5. **Press "I ordered this"** once you have, and the page stops asking for those things.

## What is proved and what is only tested

What's proved holds for every input, and what's tested has been tried on examples or generated cases. The proofs take your orders as they were read. **Reading them is only tested, and a misread label can defeat any promise here.**

| Promise | It's proved that | This is only tested |
|-|-|-|
| What was bought once is never added on a guess. | A product that was bought, or paid for, on only one day gets no packs but those that you set, even if you record more of it. | Telling which lines are one product. |
| Different sizes are one supply. | Each purchase is in one product, and each product has one line. A pack adds what the rules on measuring say, and each recent size that's assumed is listed. Units are right to 0.002%. | Finding a label's name, unit and count, and multiplying out a multipack. |
| Nothing is brought forward that would expire first. | A line with spare or early packs has a shelf life, yours if you gave one, and would be finished within it at the estimated pace. For early packs it's at least 60 days. | Guessing a shelf life, and the warnings about expiry. |
| No food is brought forward on a guess. | A product with a name that reads as food has no spare or early packs until you say how long it keeps. You're asked about just the foods that the cheapest offer needs. | Telling food from household goods, and saving your answer. |
| The basket lasts until the delivery. | The needed packs last at the estimated pace if nothing spoils, and one fewer wouldn't. The pace and what's left follow from your purchases, count and weeks away. | Picking the cheapest size, and applying what you set by hand. |
| An estimate isn't dropped without cause. | A product lacks one only for the reasons given below, and counts as stopped only after 60 days at home with no order or count. | The rest of the rule on stopping. |
| Your dates are used. | A coming date that you pick is the one used. Marking a week changes just its seven days, unless the saved calendar was edited by hand. | The usual gap between orders. |
| Spare days add the fewest packs that last. | A line lasts through them unless a rule keeps its next pack out, and one spare pack fewer wouldn't. Its size, needed packs and pace stay the same. | The field, and that the van doesn't move. |
| The totals are right. | Each line has the price that you last paid for its size, and isn't free if you've recently paid. The sum is right, and the fee is added just when it's owed. | Working out a pack's price from a line's total. |
| Buying early earns free delivery for the least money. | If early packs can save the fee with no guess about food, the cheapest set is offered. Nothing else changes, and nothing is added until you turn it on. | The words of the offer. |
| Joining names can be undone. | Joining and parting leave other products' names alone, and joining keeps the shortest shelf life. Joining and then parting changes neither shelf life, unless the joined product brings other names. | Longer runs of joining, typing and parting, and telling whether you typed. |
| Recording the suggested basket empties it, and changes no pace. | Just the basket's lines are recorded, and each counts once. If a product keeps its estimate, recording it only adds to what's left, and a line that's added in that way needs no more packs that day. | That these steps add up to the promise, and which of today's orders is added to. |
| The shop's copy replaces at most one recorded order. | It replaces the latest match that's left, from its day or the six before, and none recorded after it counted. A count on its day includes what stands for an earlier press. | Recognizing a match, "Keep both", which press a product goes with, and that you can count before or after pasting. |
| Pasting a table or an email again changes no quantity. | Alike lines are kept as many times as the one part with most of them has, and the rest are marked as repeats. | Finding the parts, telling which lines are alike, and leaving out the repeats. |
| No picture on the strip covers another. | No picture covers another or its stem, and no count covers another. Each product that's listed has one picture or is counted once. | Listing what runs out, and the drawing and the van in windows 320 to 1,280 pixels wide. |
| Old saves follow a renamed product. | Joined names stay together, and a shelf life arrives no longer than it was. | That the right product is picked, and no other names are joined. |

The proofs stop at these places.

- They start from the purchases that were read or recorded. It's proved that none is in the future, and that each keeps its line's date, quantity and size.
- They end at `basket_for` in rules/promises.stet, and at `Basket.top_up` for the questions about food. The page takes the same steps one at a time, and its tests check after every event that it has the same basket. That it passes on the pasted and recorded purchases, and all typing, saving and drawing, are only tested.
- They're about calls that return. That none panics is tested on the largest and smallest values that can be read. Two conditions are checked at run time: a product has a purchase, and a basket isn't topped up twice.
- They share the code's constants, such as 60 days, so tests pin those. Whole baskets are also tested against a model that lives through each day.

## How the basket is filled

### Products and their sizes

Lines with the same name are one product, whatever their sizes, and you can join other names to it. A product that was bought only once is never suggested. Free packs add to the supply, but if you've paid for the product they aren't a second purchase.

A product is measured by one of the packs that you bought up to its latest pasted order. That's the latest with a weight or volume, or else the latest with a count. A pack in the same kind of measure adds what it holds, and a milliliter counts as a gram. A count of pieces adds their weight if the measuring pack gives a weight per piece. Any other pack is assumed to hold what the measuring pack does, and if it's in the recent orders, the line says so.

Sheets can't be compared with rolls. If a product has packs in rolls, one that's only in sheets is never its measuring pack, and its size is assumed. So is the size of rolls that you record for a product that's measured in sheets.

Limits:

- Two things are one product, which you can't part, if their names differ only by a final "s" or an accent, as "Peppers" and "Pepper" do. So are those that differ only in a measure beside a count, as 13 and 55 gallon trash bags do.
- One purchase that's in two emails with different dates counts as two.
- "Detergent 92 fl oz, 64 loads" beside "46 fl oz" counts as 46 fl oz until you correct your orders. Beside "2 x 46 fl oz", each load is taken for a bottle, with no notice.

### The pace and what's left

A product's recent orders are its latest eight, up to its latest pasted one and including any that you recorded on an earlier day. Its pace, sizes and prices go by those. The pace is what you bought before the last of them, over the days at home from the first to the last. Each purchase goes on top of what was left, which falls at that pace on each day at home, and stops at nothing.

When you say what's left, that count replaces the estimate from its day on, and doesn't change the pace. It's dropped once it's older than the recent orders. Joining or parting names clears it, and the dialog warns you first. If the product comes to be measured in something else, such as rolls in place of sheets, the count isn't used, and the line says so.

A product has no estimate in these cases, and its line says which:

- It was bought only once, or it's only in orders that you recorded.
- Its recent orders span less than a week at home.
- Its recent orders come to over 1,000 tonnes, a billion items or 100,000 of one of their packs. The first two also hold for what you've recorded since.
- You seem to have stopped buying it. Your orders have gone on without it for 60 days at home after it ran out, and for over twice as long as it had lasted. Saying what's left brings it back, and so does recording it.

Limits:

- A small order just after a large one multiplies the pace, since all of the large one is taken to have gone by then.
- An old free sample divides the pace, since the days are counted from the sample.
- After a long break, one order of anything can make every other product count as stopped.
- A supply that outlasts all dates is shown to last until Dec 31, 9999.

### Quantities and prices

The basket arrives today, and covers each day at home before the next delivery. That starts out at your usual gap between orders, and can be up to ten calendar weeks ahead.

A line has the fewest packs that last. It has one size, which is the recent one that lasts for the least money, at the price that you last paid for it. If you've paid in the recent orders, a free pack gives no size or price. The fee is added if anything is ordered and the goods fall short of free delivery.

A quantity that you set by hand stands as it is, with no spare or early packs. Quantities and sizes that you set are cleared when you record an order. They're also cleared when the date of the latest pasted order changes, by a paste or because an upcoming order's day has come.

Limits:

- Sizes go by how they're shown. So "1 L 12 ct" and "250 ml 12 ct" are both "12 ct", at the later price. "1 kg" and "1000 g" are two sizes, and a line may take the older price.
- A joined product may be listed in a size that its name isn't sold in, at the other name's price.

### Shelf lives

A product keeps for the days that you give under "Keeps for". Otherwise its shelf life is guessed from its name, and an unfamiliar name has none. A food for people whose name has "with", "in", "and" or any "&" is never guessed to keep for 60 days or more. Nor is a food for people or pets whose name says "refrigerated" or "ready meal". In place of a long guess, its shelf life is unknown. Shorter guesses stand, as do those for household goods.

A guess is enough for a warning. Needed packs that might expire get one, and aren't removed. Food at home that might have expired before the end of your spare days gets one too, and counts until you correct it.

Joined names go by the shortest shelf life that you gave for any of them. Failing that, they get the shortest guess, and no long one if any of them says that it's chilled. A number that you then type, or a blank, overrules theirs while they stay joined.

A name that you take off gets back the shelf life that you gave it, or none. So does the product that's left, unless you typed a new number for it while they were joined, or as you joined or parted them. Leaving the field as it's filled in isn't typing one, but emptying it leaves the product with none.

If a product leaves the history, each name that you joined to it is a product again, and keeps the shorter of the shelf lives that you gave for the two. A joined name that leaves the history stays joined, and its shelf life counts until you type over it.

Limits:

- "Fruit and nut muesli" and "M&S rice" get no guess. A chilled "Chicken tikka rice" has the guess for rice, and so no warning, until you correct it.
- Food that you've counted gets no warning until you buy more, however old the count is.
- Packaging is no part of a name, so fresh "Salmon 400 g" goes by the shelf life that you gave for "Salmon 200 g tin".
- A joined name with no shelf life goes by another's. If you join UHT milk, with your 180 days, to fresh milk with none, the fresh milk has the 180 days until you part them.
- If you join a product whose number overruled one of its names, that name goes by the same number until you take it off too.
- The names of a product that has left the history still share its number, so one that you give for one of them can hold for the others.

### Bringing goods forward

Spare packs and early packs are both brought forward, and two rules come first for either. You must be expected to finish what's at home and the whole line before the new packs expire, so a product with no shelf life gets none. And food is never brought forward on a guess. That's food for people or pets, and household goods that are joined to one. Other household goods go by their guess.

**Spare packs** are the fewest that make a line last through your "Spare days", which are days at home after the next delivery. They go in whether or not bringing goods forward is on, and even if nothing else is needed. The line keeps the size that it would have without them, and says why if it falls short. They're marked "spare", are priced, copied and recorded like other packs, and count toward free delivery. If no more of a product is needed on the day that you record it, and another pack of that size wouldn't be finished in time, it gets no spare packs in a smaller size either.

The field takes a whole number from 0 to 14, which the basket follows as you type. It's saved when you press Enter or leave the field. Anything else is refused with a message, and the saved number stays.

**Early packs** are the cheapest set that earns free delivery, and are added only once you turn on "Bring long-lasting goods forward". They're marked "early" on the receipt, and go on top of the needed and spare packs, in each line's size. Each has to keep for at least 60 days, and be opened within 60 days at home after the next delivery, whatever your spare days. If such packs can't reach free delivery, none is added.

If only a guess about food would save the fee, the page asks about the foods that the cheapest set would need, whether or not the switch is on. Each question shows the guess in days. "Yes" saves it as if you'd typed it under "Keeps for", or you can give your own number. The offer is then worked out again, and may ask about another food.

Limits:

- Early packs may cost far more than the fee.
- Food for people whose name has a phrase for household goods is taken for those, as "Laundry Day coffee" and the misspelled "Milk 1 litter" are.
- A food with no guess isn't asked about, so give its days under "Keeps for".

### Recorded orders

"I ordered this" saves each line's product, size, quantity and price as today's order, and lists it under the basket. Your pasted text is left alone, and the van stays on its date. A second press that day adds to the same order, unless that's been replaced.

The packs go on top of what you last said was left, and what you say afterwards includes them. They never give a product a pace until you paste a later order of it, but they count toward your usual gap and what you've stopped buying. A product that's left only in recorded orders keeps its line, with their sizes and prices. Recorded orders follow joined names, and if you part those, a line stays with the name that it was recorded under.

**The shop's own copy wins.** All that's pasted for one day is one order. Oldest first, each replaces at most one recorded order. That's the latest that isn't yet replaced, is dated that day or up to six days before, and at least half of whose products it has, counting joined names as one. The whole recorded order then stops counting, for as long as the pasted one is in your history. An order that already counted when you recorded never replaces that record.

The preview and the list say which is replaced by which. After "Keep both", that pasted order replaces nothing, until you take that back or remove the recorded order.

If you count after recording, and the copy is dated the day of your count, the count includes all of the copy, even a product that you didn't record. So what's left is the same whether you count before or after pasting it.

Limits:

- "Remove" deletes a recorded order at one press, and has no undo.
- A different order that shares half the products is taken for the copy, until you choose "Keep both".
- A copy counts as well as the record, until you remove that, if it's dated a week later or before the day that you recorded, or has under half the products by the same names. So does one that's dated the day that you recorded, if you'd already pasted an order for that day.
- A copy that's dated after your count goes on top of it. So does all that a copy has of a product, if between counting and pasting you recorded more of it, or a new order that the copy replaces instead. So does an order of the count's day that you paste afterwards, if it replaces no record. If those packs had come, say what's left again.
- The sample's dates move with today's, so after two weeks one of its orders may replace what you recorded on it.

### The strip

Each picture stands over the day that its product runs out, at one of three heights, and the van drives below the dates. A picture spans two days, or four in a window of up to 832 pixels, where one that's a day from another is counted instead. Products with no room for a picture are counted over the first one's day, with those of the next three days, or seven in a small window. Press a count for its names, or "See their names" for all of them.

### Saving

Your first paste clears all that you tried on the sample, and "Forget everything" clears all that's saved. Both take in the spare days and the recorded orders. If another tab changes the orders while you're editing them, the dialog warns you.

The limit is that a product's dialog doesn't warn you, and saving it undoes any joining or parting of its names in another tab.

## How a history is read

No reading of a shop's words is always right, so each of these is a simple rule with limits. A line that's "left out" is listed in the preview with its reason. A history can be up to 500 KB, in one currency ($, £ or €), and can mix tables and emails.

### Tables

A table is CSV or spreadsheet rows. "Price" is for one pack, and "Total" is for the line. A column titled "Name" or "Pack" gives the product or the quantity only if no other does.

Limits:

- A quantity under an unknown title, such as "Amount", is taken to be 1, and a size under one, such as "Weight", is dropped. So is a unit in a column of its own, which makes 500 g a count of 500.
- A column titled "Item #" is taken for the names, even beside "Description".
- A row counts even if its status is "Cancelled".
- A row is left out if it has a line break inside a quoted cell, or a no-break space before its "€".
- A file whose lines end in a carriage return alone gives no purchases, and lists nothing.
- Below a table, an email's line is taken for a row if its commas put a price in the table's column for one.

### Dates

Dates such as 4/1/2027 are all read the way round that leaves fewer impossible or over ten weeks ahead. If neither does, a box in the preview lets you choose. An upcoming order is left out until its day, and replaces nothing before then.

In an email, a line with a date starts an order. A line with a date's shape that can't be read, such as an impossible date, ends the order before, and the items under it are left out. Any other line is an item or is left out by itself, and its order goes on. These are the shapes:

- A month's name is next to a number, or has only "of" between them.
- Exactly three numbers are joined by "-", "/" or ".", where two have one or two digits and the other has at most four.
- Exactly two numbers of one or two digits are joined by "/".

A date keeps its shape with a time or a second date tied to it, as in "2/1/2027-10:00" or "2/1-2/3", and with spaces round both slashes.

A heading with a month and day but no year changes nothing if it follows a fully dated heading with no item between them. An item counts for this even if it's left out, so long as it has a price, a quantity, a weight or a volume.

The 10 in "15 Feb 10 am" is never a year, even in a table. In an email's date with a month's name, two digits are a year only if they're tied on by "-", "/" or ".", as in "04-Jan-27 at noon", or if no word or number follows them. So "January 5, 10 to 11 am" has no year either.

A line with the word "delivery", a date, no price and no other charge's word is a heading. One that begins with "Delivery" or "Your delivery" and has a full date may name a sum too, but not at its end.

A date starts no order if it follows use by, sell by, best by, best before, return, returns, valid, expire, expires or expiry. Nor does one right after until, ends or exp in a line about delivery. Such a line is left out.

Limits:

- Any other date does start an order, even the "10-10-10" in a fertilizer's name, or the one in "Book your next delivery for Feb 8, 2027".
- An order number such as "12-34-5678" has a date's shape, and so does "2 may be substituted".
- "February the 2nd", "02/2027", "February 2!" and "30FEB27" aren't noticed, so the items under them stay in the order before.
- "4 Jan 27 at noon" and "4 Jan 27 Coffee $6.00" have no year, and a line that ends in "January 5, 10" is dated 2010.
- "Delivered 2/1 $54.20" is read as a product, and a time such as "10.30" at the end of a line is read as a price.

### Charges

A line is a charge if it states neither a pack size nor a quantity, and has one of these whole words, in any capitals: total, subtotal, tax, taxes, VAT, fee, fees, tip, shipping, delivery, discount, savings, coupon, voucher, refund, balance, payment, paid, Visa, Mastercard, Amex, PayPal. It's left out, and the rest of its order is read. "(2 items)" is neither a size nor a quantity, and nor are a card's four digits at the end. A name made only of words such as "Service charge" is left out even with a quantity.

A date in a charge, as in "Paid on Jan 6, 2027", is ignored. But a line still starts its order if its date comes before the word, if it begins with "Order", or if it's a delivery's heading.

Limits:

- "Colgate Total $4.00" is left out until you write "1 x" before it.
- "Estimated tax" with a quantity of 1 in a table, "Estimated total Qty 4" and "2 day shipping fees" are read as products.
- So are "Amount due", "You saved", "Cash" and "Bottle deposit", which have none of the words.

### An email's quantities and prices

The last price is for the whole line, and is shared among its packs to the nearest cent, unless it says "each" or comes right after "@". A pack's price before the total is no part of the name, if it has a currency's sign or follows "@".

A number at the start of a line is the quantity if an "x" follows it. One under 100 also is if a size follows, as in "2 Soap 100 g". So "365 Coffee 12 oz" is one pack, and the 160 in "160 Tea Bags" is a size.

"Qty" or "Quantity" and a number may stand anywhere before the price, in any capitals, with a colon or a full stop after the word, and in round brackets. None of that is part of the name, and the rest is read as a table's item is, so "9 Lives cat food 3 lb Qty 1" is one pack. Such a line states a quantity for the rule on charges. It's left out if the number isn't a whole one from 1 to 999, or if it has two of these.

Limits:

- "9 Lives cat food 3 lb" needs "1 x" before it, "365 Eggs" is a pack of 365, and "Net quantity 500 g" is 500 packs.
- "2 Coffee" and "3 Coffee", with no size, are two products, and so are lines with a bare quantity between the name and the price. "Cat food 12 x 85 g x 4" is one box.
- A quantity or a price on a line of its own isn't read. Nor is a quantity after the price, or a "Qty" in a table's item.
- A "-", "•" or ">" before the quantity stays in the name, and the quantity is taken for the pack's, so "- 2 x Cat food 12 x 85 g" is one pack of 2 × 85 g. A numbered list's "1." stays in the name too.
- A line is left out if its "each" has a capital, or if it ends in a price that touches its "@".
- A line that ends in "$12.00 Save $2.00" costs $2.00, and what's listed under "Out of stock" counts as bought.

### Sizes in a label

A weight, a volume or a count is taken out of a label, and what's left names the product. Units may be spelled out, or written "kgs", "gr" or "ltr". In a history in £, a pint is 568.26125 ml, a quart is two of those, and a gallon is eight. In any other they're American, and a fluid ounce always is.

- A label with both a count and a weight is counted, since the weight may be for one piece or for all, unless the count is "1 ct".
- "2 lb 12 oz" is 44 oz, and "2 x 12 x 330 ml" is 24 cans. Otherwise only the first measure, count or number of packs is used.
- A measure after a slash, or by itself in brackets, is the one before it again, and no part of the name. So "2.27L/4 pints" is 2.27 L, and "12 oz (340 g) x 2" is 2 × 12 oz.
- A weight or volume that pieces follow is their total, so "500 g (2 x 250 g)" and "500 g (250 g x 2)" are 2 × 250 g. A count of something other than the pieces is for the whole pack, so "160 bags 500 g (2 x 250 g)" is 160 bags.
- A number, one word, and then rolls, bags, tablets, pods or capsules is the pack's count, unless the label gives another count or that word is a unit, such as "mg" or "ply". Only the number leaves the name, so "Andrex 16 Toilet Rolls" and "Andrex 2 Kitchen Rolls" stay apart. "2 x 9 Toilet Rolls" is 18, but "(Pack of 2)" is another count.
- A label that gives both rolls and sheets is counted in rolls. So is a plain count of something whose name ends in "roll" or "rolls", as in "Kitchen roll 4 pack".

Limits:

- The first measure may not be the size, so "Greek yogurt 15g protein 32 oz" is 15 g.
- "12 x 85 g (Pack of 4)" is 12 pouches, but a count and a number of packs multiply, so "12 pack, 12 rolls" is 144.
- Pieces need their "x", so "1.98 L (6 cans of 330 ml)" is 6 × 1.98 L. "2kg/500g x 4" is 4 × 2 kg, and "2 lb, 8 oz x 4" is 4 × 40 oz unless the pieces are in brackets.
- A full stop is always a decimal point, and a comma before three digits sets off thousands unless it follows a lone 0. So even among decimal commas, "1.000 g" is one gram, and "1,254 kg" is 1,254 kg.
- The only fraction that's read is "1/2" or "half" by itself, so "1 1/2 lb" and "½ gal" are misread.
- A pack of over 100 kg, 100 L or 100,000 items is left out. "Bin bags 10 L 20 pack" reads as 200 L, so write "20 ct".
- With two words before the noun, as in "Andrex 16 Soft Toilet Rolls", the number stays in the name, and each size is a product until you join them.

### Numbers in a name

A number that isn't read as a size stays in the name, as in "Diapers size 4" and "7 Up". So do these:

- A number right after "in" or "omega" stays, as in "All in 1 Pods 120 ct", unless it's a weight or volume, as in "Tomatoes in 400 g tin" or "in 4 x 400 g tins".
- One right after "size" stays if the label gives another count, as "Size 4 x 44" does. But after family, value, economy, bulk, jumbo, big, large, small, travel, snack, party, fun, bite or king, "size" is the package's, so "Family size 2 x 12 ct" is 24.
- One after "size", "no", "in" or "omega" isn't taken for a count inside the name, as in "No 5 Dust Bags", or for a number of packs before another, as in "No 5 pack of 8". That doesn't hold if one of the words from family to travel, in the list above, comes just before.

Limits:

- "King Size 24 Toilet Rolls" gets no count, though "Family Size 24 Toilet Rolls" does. The same goes for snack, party, fun and bite size.
- The 50 in "Plates 9 in 50 ct" stays in the name, unless a comma or a bracket sets it off.
- "Pack size 2 x 12 ct" is 12, "Nappies Jumbo Size 4 x 44" and "Vacuum Size 4 Bags" are 4, and "Formula 7 Cleaning Tablets" is 7.

### Overlapping pastes

A new part of your history begins at each table's header, and at each line of an email that starts an order. Purchases are alike if they have the same date, name, size, quantity and price per pack, before any names are joined. Sizes are compared by what they hold, so "0.5 kg" is "500 g", but "2 x 250 g" isn't. Alike purchases count as many times as they stand in the one part that has most of them, and the later extras are left out as repeats.

Text that's pasted again has no second say in which way round the dates are. A row with no date, just under a header, belongs to the order above, unless the same row has already come just under a header.

Limits:

- Two real orders on one day that share a line need one heading. So do two alike lines of an email that each begin with their date.
- Rows that are pasted again without their header count twice, and so does a purchase that two exports give different dates, names or prices.
- An item above its email's date joins the order before, each time that it's pasted.

## What earlier versions saved

All that an earlier version of the page saved still opens. Some versions left a size, a price or "Qty 2" in a product's name. So if a name has left your history, and a label seems to be the same product under a shorter name, its shelf life and joined names move to that product. What's left and a quantity set by hand don't move, and nothing moves back if the old name returns.

Check these by hand, since the page can't put them right:

- What was saved for "365 Coffee" while it was read as "Coffee" doesn't follow it, since that may be another product. Nor does what was saved while a name's number, as in "All in 1 Pods", was taken for its count.
- A count that was saved while all pints were American keeps its milliliters. One that was saved in sheets, for a label that gives rolls too, now reads as rolls.
- A shelf life that was saved for joined names, before parting gave each its own back, stands as the product's own. Check "Keeps for" when you part them.
- An order that you recorded while a label such as "500 g (2 x 250 g)" was misread keeps that size until it's replaced or you remove it.

## The code

`stet prove` proves the claims, `stet test` runs the tests, some of them in Chromium, and `stet release` writes the site to site/dist. Saved proofs are in proofs/found, and the rest is in site/src:

- reading/ turns pasted text into purchases, starting from history.stet.
- rules/ has the estimates, the basket and their claims. Start reading those at promises.stet. Neither of these folders has vars or views.
- state.stet has what's saved and what follows from it, and views/ draws the page.
- A module's tests are beside it. Page tests that cross several views are at the top, by subject, and visits.tests has the helpers that page tests share.

The page uses Stet's look, icons, dialog, toasts, tooltips, popovers, combobox, uploads and data_table. It leaves out widgets/range_slider, which is for two thumbs, so the van is the browser's own slider. The product lines, the receipt and the recorded orders are lists and not a data_table, since a line is a paragraph with a drawing, and the others are short sums with nothing to sort or filter.
