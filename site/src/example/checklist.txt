# The native fishes of an English chalk stream. The grayling was brought in later.
Anguilla anguilla (Linnaeus 1758)
Barbatula barbatula
Cottus gobio Linnaeus 1758
Esox lucius
Gobio gobio
Lampetra
Leuciscus leuciscus
Perca fluviatilis
Phoxinus phoxinus
Rutilus rutilus
Salmo salar
Salmo trutta
Squalius cephalus
