TJÄNSTEAVTAL

# Uppdraget {#uppdrag}
Leverantören utför tjänsterna enligt [[specifikation]].
# Ersättning
## Arvodet framgår av [[timpris]]. {#arvode}
## Betalning sker inom 30 dagar. {#betalning}
## Vid dröjsmål utgår ränta. {#ränta}
# Sekretess {#sekretess}
# Avtalets upphörande
[[^sekretess, ränta, arvode, betalning]] gäller även därefter.

#appendix Specifikation {#specifikation}
# Timpris {#timpris}
Priset omfattar allt arbete enligt [[uppdrag]].
