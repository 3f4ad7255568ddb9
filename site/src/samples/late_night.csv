Time,Product,Kind,Note
22:00,Opal ring,talk,Welcome to the vault
22:06,Opal ring,demonstration,Under the loupe
22:13,Opal ring,price reveal,Opening price
22:14,Opal ring,testimonial,Rita's fortieth anniversary
22:20,Opal ring,countdown,Sizes closing
22:24,Gold watch,price reveal,A glimpse of tonight's star
22:25,,break,
22:29,Pearl necklace,talk,From the oyster beds
22:34,Pearl necklace,demonstration,Three ways to wear it
22:41,Pearl necklace,testimonial,A mother of the bride
22:47,Pearl necklace,price reveal,With matching studs
22:48,Pearl necklace,countdown,Last strands
22:52,Silver bangle,price reveal,Night owl price
22:53,,break,
22:57,Gold watch,talk,Swiss movement
23:02,Gold watch,demonstration,Inside the case
23:10,Gold watch,testimonial,Alan's retirement gift
23:16,Gold watch,price reveal,Five easy payments
23:17,Gold watch,demonstration,On three wrists
23:23,Gold watch,countdown,Engraving offer ends
23:27,Opal ring,price reveal,Price crash
23:28,,break,
23:32,Silver bangle,talk,Hammered by hand
23:36,Silver bangle,demonstration,Stacking them up
23:43,Silver bangle,testimonial,Three sisters call in
23:49,Silver bangle,countdown,Gone by midnight
23:54,Silver bangle,sold out,
23:55,Silver bangle,talk,That was the last one
23:59,Pearl necklace,price reveal,Midnight price
00:00,,break,
00:04,Gold watch,demonstration,Glowing in the dark
00:11,Gold watch,testimonial,A collector's opinion
00:17,Gold watch,countdown,Final watches
00:21,Opal ring,testimonial,Your photographs
00:27,Opal ring,demonstration,By candlelight
00:33,Opal ring,countdown,The vault closes
00:37,,end,
