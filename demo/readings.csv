date,hour,watt_hours
2026-07-06,10,36718
2026-07-06,11,40273
2026-07-06,14,47582
2026-07-06,15,50344
2026-07-06,16,46298
2026-07-07,10,34590
2026-07-07,11,36486
2026-07-07,14,44835
2026-07-07,15,45880
2026-07-07,16,42517
2026-07-08,10,38745
2026-07-08,11,40495
2026-07-08,14,49168
2026-07-08,15,51894
2026-07-08,16,48663
2026-07-09,10,39607
2026-07-09,11,43568
2026-07-09,14,50765
2026-07-09,15,54461
2026-07-09,16,49295
2026-07-10,10,34901
2026-07-10,11,37809
2026-07-10,14,46658
2026-07-10,15,47236
2026-07-10,16,44448
2026-07-13,10,40183
2026-07-13,11,43501
2026-07-13,14,51588
2026-07-13,15,53565
2026-07-13,16,49893
2026-07-14,10,40686
2026-07-14,11,43538
2026-07-14,14,53227
2026-07-14,15,54982
2026-07-14,16,50596
2026-07-15,10,42278
2026-07-15,11,44628
2026-07-15,14,31293
2026-07-15,15,32433
2026-07-15,16,30450
2026-07-16,10,40944
2026-07-16,11,45244
2026-07-16,14,52863
2026-07-16,15,55565
2026-07-16,16,52149
2026-07-17,10,35504
2026-07-17,11,37480
2026-07-17,14,46486
2026-07-17,15,48459
2026-07-17,16,44530
2026-07-20,10,11911
2026-07-20,11,13001
2026-07-20,14,15659
2026-07-20,15,16252
2026-07-20,16,14974
2026-07-21,10,43154
2026-07-21,11,45532
2026-07-21,14,55482
2026-07-21,15,56234
2026-07-21,16,53427
2026-07-22,10,53026
2026-07-22,11,56620
