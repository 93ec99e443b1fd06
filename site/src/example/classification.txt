class;order;family;genus;species
Actinopterygii;Salmoniformes;Salmonidae;Salmo;Salmo trutta (brown trout)
Actinopterygii;Salmoniformes;Salmonidae;Salmo;Salmo marmoratus (marble trout)
Actinopterygii;Salmoniformes;Salmonidae;Salmo;Salmo salar (Atlantic salmon)
Actinopterygii;Salmoniformes;Salmonidae;Thymallus;Thymallus thymallus (grayling)
Actinopterygii;Cypriniformes;Leuciscidae;Phoxinus;Phoxinus phoxinus (minnow)
Actinopterygii;Cypriniformes;Leuciscidae;Squalius;Squalius cephalus (chub)
Actinopterygii;Cypriniformes;Leuciscidae;Leuciscus;Leuciscus leuciscus (dace)
Actinopterygii;Cypriniformes;Leuciscidae;Leuciscus;Leuciscus idus (ide)
Actinopterygii;Cypriniformes;Nemacheilidae;Barbatula;Barbatula barbatula (stone loach)
Actinopterygii;Perciformes;Percidae;Perca;Perca fluviatilis (European perch)
Actinopterygii;Perciformes;Percidae;Perca;Perca flavescens (American perch)
Actinopterygii;Perciformes;Percidae;Sander;Sander lucioperca (zander)
Actinopterygii;Perciformes;Cottidae;Cottus;Cottus gobio (bullhead)
Actinopterygii;Perciformes;Cottidae;Cottus;Cottus sibiricus (Siberian sculpin)
Actinopterygii;Esociformes;Esocidae;Esox;Esox lucius (pike)
Actinopterygii;Anguilliformes;Anguillidae;Anguilla;Anguilla anguilla (European eel)
Petromyzonti;Petromyzontiformes;Petromyzontidae;Lampetra;Lampetra planeri (brook lamprey)
Petromyzonti;Petromyzontiformes;Petromyzontidae;Lampetra;Lampetra fluviatilis (river lamprey)
Aves;Anseriformes;Anatidae;Anas;Anas rubripes (American black duck)
Aves;Anseriformes;Anatidae;Anas;Anas platyrhynchos (mallard)
Aves;Anseriformes;Anatidae;Mareca;Mareca strepera (gadwall)
Aves;Galliformes;Phasianidae;Gallus;Gallus gallus (chicken)
Mammalia;Carnivora;Mustelidae;Lutra;Lutra lutra (otter)
Mammalia;Rodentia;Cricetidae;Arvicola;Arvicola amphibius (water vole)
Mammalia;Primates;Hominidae;Homo;Homo sapiens (human)
