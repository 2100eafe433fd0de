# A sample to start from. Its sizes are only illustrations, so check them before you rely on them.

unit bigha, beegha, बीघा
unit katha, kattha, cottah, कट्ठा
unit dhur, धुर
unit chatak, chhatak
unit kanal
unit marla
unit guntha, gunta
unit sq yd, gaj

region India
  region Bihar
    bigha = 20 katha
    katha = 20 dhur
    region Patna, पटना
      katha = 1361.25 sq ft
      region Danapur
    region Muzaffarpur
      katha = 1901.25 sq ft
    region Aurangabad
      bigha = 5/8 acre
  region West Bengal
    bigha = 1600 sq yd
    bigha = 20 katha
    katha = 16 chatak
    region Kolkata, Calcutta
  region Punjab
    kanal = 1/8 acre
    kanal = 20 marla
    region Jalandhar
      marla = 207 sq ft
    region Ludhiana
  region Maharashtra
    guntha = 1/40 acre
    region Aurangabad
      bigha = 30 guntha
