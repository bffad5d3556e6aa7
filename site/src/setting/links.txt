gentle 1 525173ae234a
gentle 2 f0e8501ce2da
gentle 3 d844f965038a
gentle 4 2566341355f3
gentle 5 b7304044d692
gentle 6 bd95e7a6c679
gentle 7 4fc60653d501
gentle 8 022058d0c653
gentle 9 f2e627847e97
gentle 10 f2a93197f708
gentle 11 386103a6f024
gentle 12 b559021f82e7
gentle 13 3ed2c3fb7161
gentle 14 53b03484f17c
gentle 15 edafef60948a
gentle 16 a0d0317d4d6f
gentle 17 27e53b772180
gentle 18 bb2534e5e0fb
gentle 19 051f2411fbe6
gentle 20 1ee81644bebf
gentle 21 d8a9d314dcb5
gentle 22 800a94a83177
gentle 23 3bd1941fa491
gentle 24 26e392dafcbe
gentle 25 29f67aec1520
gentle 37 c2899226f27b
gentle 106 7a46d4f0198f
gentle 999999 7332c96cc0b3
gentle 20270109 9667fc2e6210
gentle 99999999 02b76f09e323
steady 1 8665c7ab7219
steady 2 79c2e1da65d4
steady 3 a6e2e495ca86
steady 4 55513dd68d4f
steady 5 5b4ed3696bb7
steady 6 23de9577e9c5
steady 7 bf6a215bf4ec
steady 8 ad0a202a3cb7
steady 9 77bd01b170b0
steady 10 eb6bf88cd677
steady 11 e3615077c219
steady 12 23d6cfe66a90
steady 13 851320f5d684
steady 14 cbf7853bc11e
steady 15 bd37c484e2ed
steady 16 b7bfcc39772d
steady 17 d1dba609dd95
steady 18 f7d4e4850252
steady 19 6617755ddbf7
steady 20 89a4e234708e
steady 21 83c1f5af6ea7
steady 22 6a2476865979
steady 23 20bf49cc80d4
steady 24 4ec9a26f7652
steady 25 714e36a6559c
steady 37 ad67982e0be4
steady 106 6b1eb298d985
steady 999999 6d65a206cf31
steady 20270109 675e737d7281
steady 99999999 8dd364f6f8bb
tricky 1 61fa9599816a
tricky 2 316b8d29ce97
tricky 3 71173903908a
tricky 4 5c4680ca6acf
tricky 5 c07128760c9d
tricky 6 730f94465708
tricky 7 981c92ba1961
tricky 8 717bdeb29ca2
tricky 9 2c36e7e99239
tricky 10 5bd6f9f2d1a9
tricky 11 ac967688db0d
tricky 12 03c781b1d865
tricky 13 a18d24a97ebb
tricky 14 7e65542d4880
tricky 15 5bdd76441073
tricky 16 58c35d677bab
tricky 17 20595a756fb7
tricky 18 2e57dc5ef6fa
tricky 19 9e0755a52511
tricky 20 85c02b7ab439
tricky 21 93d774b5726b
tricky 22 281f987c6b6e
tricky 23 22758d87dc3d
tricky 24 d8ad3fa844cb
tricky 25 98da3485a89b
tricky 37 02f7bdb5a451
tricky 106 57495150f2d9
tricky 999999 2e66e8a787b9
tricky 20270109 218123060112
tricky 99999999 ef95ac949c7a
knotty 1 5918db502970
knotty 2 e3643e9a7a1d
knotty 3 99e13a11373c
knotty 4 2418ccd2820a
knotty 5 7d7b8cb83734
knotty 6 7c2122da1d91
knotty 7 a14067e3235c
knotty 8 2dac77c2fafa
knotty 9 c83752181f76
knotty 10 ead8a4143f0f
knotty 11 d3fce4fa4d87
knotty 12 fd8e1bd0892e
knotty 13 6da48ae6857e
knotty 14 9b429f923409
knotty 15 8a05996aa716
knotty 16 005ee4f14678
knotty 17 6306f82ba2e6
knotty 18 f4c10a31aaae
knotty 19 6cf0fe8f5136
knotty 20 858262d2291d
knotty 21 63bc9c92b71d
knotty 22 f5fec1228898
knotty 23 526c06f2b451
knotty 24 1d5635a97eac
knotty 25 f0db5b6b9bb1
knotty 37 11e21365ca4f
knotty 106 ed8f5ac9fac9
knotty 999999 30a5dfceb219
knotty 20270109 cc352bf30165
knotty 99999999 a6f0dd6f4049
