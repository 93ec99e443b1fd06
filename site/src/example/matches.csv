sequence,taxon,identity
ASV01,Salmo trutta,100
ASV01,Salmo marmoratus,100
ASV01,Salmo salar,98.2
ASV02,Phoxinus phoxinus,100
ASV02,Leuciscus leuciscus,94.1
ASV03,Cottus gobio,100
ASV03,Cottus sibiricus,99.4
ASV04,Perca fluviatilis,100
ASV04,Perca flavescens,99.4
ASV04,Sander lucioperca,99.1
ASV05,Squalius cephalus,100
ASV05,Leuciscus cephalus,100
ASV05,Leuciscus leuciscus,97.6
ASV06,Barbatula barbatula,100
ASV07,Thymallus thymallus,100
ASV07,Salmo salar,95.3
ASV08,Leuciscus leuciscus,100
ASV08,Leuciscus idus,100
ASV08,Squalius cephalus,97.6
ASV09,Homo sapiens,100
ASV10,Salmo trutta,99.4
ASV10,Salmo marmoratus,98.8
ASV10,Salmo salar,97.6
ASV11,Anas rubripes,100
ASV11,Anas platyrhynchos,98.8
ASV11,Mareca strepera,98.2
ASV12,Salmo salar,100
ASV12,Salmo trutta,98.2
ASV12,Salmo marmoratus,98.2
ASV13,Lampetra planeri,100
ASV13,Lampetra fluviatilis,100
ASV14,Anguilla anguilla,100
ASV15,Esox lucius,100
ASV16,Phoxinus phoxinus,98.8
ASV17,Barbatula barbatula,93.5
ASV17,Phoxinus phoxinus,91.2
ASV19,Salmo trutta,100
ASV19,Salmo marmoratus,98.8
ASV19,Salmo salar,97.6
ASV20,Cottus gobio,99.4
ASV20,Cottus sibiricus,98.8
ASV21,Arvicola amphibius,99.4
ASV22,Lutra lutra,100
ASV23,Gallus gallus,100
ASV24,Perca fluviatilis,99.4
ASV24,Perca flavescens,98.8
ASV24,Sander lucioperca,98.2
ASV25,Thymallus thymallus,97.6
ASV25,Salmo trutta,97.1
ASV26,Esox lucius,96.4
ASV27,Anguilla anguilla,98.8
ASV28,Sander lucioperca,100
ASV28,Perca fluviatilis,98.8
