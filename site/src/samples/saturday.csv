Time,Product,Kind,Note
09:00,Stand mixer,talk,Good morning from the kitchen
09:06,Stand mixer,demonstration,Bread dough in four minutes
09:14,Stand mixer,price reveal,Launch price
09:15,Stand mixer,testimonial,Priya bakes for the whole street
09:19,Stand mixer,demonstration,Meringue held upside down
09:26,Stand mixer,countdown,Free delivery ends
09:29,Air fryer,price reveal,First look at today's special
09:30,,break,
09:34,Steam mop,talk,No chemicals needed
09:39,Steam mop,demonstration,Muddy paw prints
09:47,Steam mop,testimonial,Gordon and his three spaniels
09:51,Steam mop,price reveal,With six spare pads
09:52,Steam mop,demonstration,Ten-year-old grout
09:58,Steam mop,countdown,Last call for the mop
10:01,Night serum,price reveal,Sneak peek at the price
10:02,,break,
10:06,Down duvet,talk,What a tog really means
10:12,Down duvet,demonstration,The squash and spring test
10:18,Down duvet,testimonial,Maureen sleeps through at last
10:23,Down duvet,price reveal,Any size for one price
10:24,Down duvet,testimonial,A hotelier calls in
10:28,Down duvet,countdown,King size going fast
10:31,Knife set,price reveal,Flash price
10:32,,break,
10:36,Air fryer,talk,Today's special value
10:41,Air fryer,demonstration,Chips with a spoon of oil
10:49,Air fryer,price reveal,Lowest price of the year
10:50,Air fryer,testimonial,Dev has stopped using his oven
10:54,Air fryer,demonstration,A whole roast chicken
11:01,Air fryer,countdown,Three minutes at this price
11:04,Night serum,talk,Meet the chemist
11:08,Night serum,demonstration,Half a face
11:14,Night serum,testimonial,Six weeks with Angela
11:19,Night serum,price reveal,Two bottles for one
11:20,Night serum,testimonial,Before and after photos
11:24,Night serum,countdown,Duo offer closes
11:27,Stand mixer,price reveal,Price drop on the red
11:28,Knife set,talk,Forged in one piece
11:32,Knife set,demonstration,The see-through tomato
11:39,Knife set,testimonial,A butcher's verdict
11:42,Knife set,demonstration,Straight through a pumpkin
11:47,Knife set,countdown,Fewer than a hundred left
11:51,Knife set,sold out,
11:52,Knife set,talk,Thanks and apologies
11:56,,break,
12:00,Garden lights,talk,Solar with no wiring
12:05,Garden lights,demonstration,Studio lights off
12:12,Garden lights,price reveal,Set of twelve
12:13,Garden lights,testimonial,Sunita's wedding marquee
12:17,Garden lights,demonstration,The bucket of water
12:22,Garden lights,countdown,Last call for lights
12:25,Steam mop,price reveal,Lunchtime price
12:26,,break,
12:30,Down duvet,talk,Back by request
12:34,Down duvet,demonstration,Into the washing machine
12:40,Down duvet,testimonial,Letters from light sleepers
12:45,Down duvet,countdown,Final sizes
12:48,Air fryer,demonstration,Lunch for four
12:56,Air fryer,testimonial,A student's first roast
13:00,Air fryer,demonstration,Doughnuts
13:06,Air fryer,countdown,First shipment nearly gone
13:10,Air fryer,sold out,
13:10,Air fryer,demonstration,Crispy bacon while we check the warehouse
13:16,,break,
13:20,Stand mixer,talk,Afternoon baking
13:24,Stand mixer,demonstration,Fresh pasta
13:32,Stand mixer,testimonial,Tom's market stall
13:36,Stand mixer,demonstration,Buttercream roses
13:42,Stand mixer,countdown,Last mixers today
13:45,Garden lights,price reveal,Clearance price
13:46,Air fryer,back in stock,
13:46,Air fryer,talk,A second lorry has arrived
13:49,Air fryer,demonstration,Salmon from frozen
13:56,Air fryer,testimonial,Jean's electricity bill
14:00,Air fryer,countdown,Easy payments end
14:03,,break,
14:07,Steam mop,talk,Spring cleaning early
14:11,Steam mop,demonstration,Burnt-on oven door
14:19,Steam mop,testimonial,A childminder's floors
14:23,Steam mop,countdown,Spare pads offer ends
14:26,Down duvet,price reveal,One more price cut
14:27,Night serum,talk,Your evening routine
14:30,Night serum,testimonial,A make-up artist's secret
14:35,Night serum,demonstration,One drop is enough
14:40,Night serum,countdown,Last of the duos
14:43,,break,
14:47,Air fryer,talk,The final visit
14:50,Air fryer,demonstration,Sunday dinner in two drawers
14:57,Air fryer,testimonial,Your messages
15:00,Air fryer,countdown,The special ends here
15:04,,end,
