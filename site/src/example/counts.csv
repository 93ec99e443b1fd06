sequence,Spring head,Mill pool,Water meadow,Town bridge,Field blank,PCR blank
ASV01,9120,7480,3310,1240,0,0
ASV02,2210,5870,6430,2950,4,0
ASV03,6840,3920,2180,610,0,0
ASV04,0,1840,2760,4390,0,0
ASV05,0,920,2840,3710,0,0
ASV06,480,2110,2390,1320,0,0
ASV07,1290,2870,940,0,0,0
ASV08,0,640,1980,2260,0,0
ASV09,120,310,85,2940,412,96
ASV10,1630,1210,540,7,0,0
ASV11,0,1480,760,890,0,0
ASV12,0,1120,870,640,0,0
ASV13,1340,720,310,0,0,0
ASV14,0,260,840,1130,0,0
ASV15,0,380,1210,420,0,0
ASV16,190,640,710,280,0,0
ASV17,310,420,530,390,0,0
ASV18,240,180,350,460,21,0
ASV19,720,310,0,0,0,0
ASV20,540,290,110,5,0,0
ASV21,0,45,620,0,0,0
ASV22,0,230,8,64,0,0
ASV23,0,0,0,0,0,183
ASV24,0,90,170,330,0,0
ASV25,70,160,40,0,0,0
ASV26,0,30,140,55,0,0
ASV27,0,9,60,95,0,0
ASV28,0,0,3,6,0,0
