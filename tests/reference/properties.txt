dual_joining 0620-0620 0626-0626 0628-0628 062a-062e 0633-0647 0649-064a 066e-066f 0678-0687
069a-06bf 06c1-06c2 06cc-06cc 06ce-06ce 06d0-06d1 06fa-06fc 06ff-06ff 0712-0714 071a-071d 071f-0727
0729-0729 072b-072b 072d-072e 074e-0758 075c-076a 076d-0770 0772-0772 0775-0777 077a-077f 07ca-07ea
07fa-07fa 0841-0845 0848-0848 084a-0853 0855-0855 0860-0860 0862-0865 0868-0868 0883-0886 0889-088d
08a0-08a9 08af-08b0 08b3-08b8 08ba-08c8 1807-1807 180a-180a 1820-1878 1887-18a8 18aa-18aa 200d-200d
a840-a871 10ac0-10ac4 10ad3-10ad6 10ad8-10adc 10ade-10ae0 10aeb-10aee 10b80-10b80 10b82-10b82
10b86-10b88 10b8a-10b8b 10b8d-10b8d 10b90-10b90 10bad-10bae 10d01-10d21 10d23-10d23 10f30-10f32
10f34-10f44 10f51-10f53 10f70-10f73 10f76-10f81 10fb0-10fb0 10fb2-10fb3 10fb8-10fb8 10fbb-10fbc
10fbe-10fbf 10fc1-10fc1 10fc4-10fc4 10fca-10fca 1e900-1e943

left_joining a872-a872 10acd-10acd 10ad7-10ad7 10d00-10d00 10fcb-10fcb

right_joining 0622-0625 0627-0627 0629-0629 062f-0632 0648-0648 0671-0673 0675-0677 0688-0699
06c0-06c0 06c3-06cb 06cd-06cd 06cf-06cf 06d2-06d3 06d5-06d5 06ee-06ef 0710-0710 0715-0719 071e-071e
0728-0728 072a-072a 072c-072c 072f-072f 074d-074d 0759-075b 076b-076c 0771-0771 0773-0774 0778-0779
0840-0840 0846-0847 0849-0849 0854-0854 0856-0858 0867-0867 0869-086a 0870-0882 088e-088e 08aa-08ac
08ae-08ae 08b1-08b2 08b9-08b9 10ac5-10ac5 10ac7-10ac7 10ac9-10aca 10ace-10ad2 10add-10add
10ae1-10ae1 10ae4-10ae4 10aef-10aef 10b81-10b81 10b83-10b85 10b89-10b89 10b8c-10b8c 10b8e-10b8f
10b91-10b91 10ba9-10bac 10d22-10d22 10f33-10f33 10f54-10f54 10f74-10f75 10fb4-10fb6 10fb9-10fba
10fbd-10fbd 10fc2-10fc3 10fc9-10fc9

transparent 070f-070f fff9-fffb 13430-1343f 1e94b-1e94b

right_to_left 05be-05be 05c0-05c0 05c3-05c3 05c6-05c6 05d0-05ea 05ef-05f4 0600-0605 0608-0608
060b-060b 060d-060d 061b-061b 061d-064a 0660-0669 066b-066f 0671-06d5 06dd-06dd 06e5-06e6 06ee-06ef
06fa-070d 070f-0710 0712-072f 074d-07a5 07b1-07b1 07c0-07ea 07f4-07f5 07fa-07fa 07fe-0815 081a-081a
0824-0824 0828-0828 0830-083e 0840-0858 085e-085e 0860-086a 0870-088e 0890-0891 08a0-08c9 08e2-08e2
fb1d-fb1d fb1f-fb28 fb2a-fb36 fb38-fb3c fb3e-fb3e fb40-fb41 fb43-fb44 fb46-fbc2 fbd3-fd3d fd50-fd8f
fd92-fdc7 fdf0-fdfc fe70-fe74 fe76-fefc 10800-10805 10808-10808 1080a-10835 10837-10838 1083c-1083c
1083f-10855 10857-1089e 108a7-108af 108e0-108f2 108f4-108f5 108fb-1091b 10920-10939 1093f-1093f
10980-109b7 109bc-109cf 109d2-10a00 10a10-10a13 10a15-10a17 10a19-10a35 10a40-10a48 10a50-10a58
10a60-10a9f 10ac0-10ae4 10aeb-10af6 10b00-10b35 10b40-10b55 10b58-10b72 10b78-10b91 10b99-10b9c
10ba9-10baf 10c00-10c48 10c80-10cb2 10cc0-10cf2 10cfa-10d23 10d30-10d39 10e60-10e7e 10e80-10ea9
10ead-10ead 10eb0-10eb1 10f00-10f27 10f30-10f45 10f51-10f59 10f70-10f81 10f86-10f89 10fb0-10fcb
10fe0-10ff6 1e800-1e8c4 1e8c7-1e8cf 1e900-1e943 1e94b-1e94b 1e950-1e959 1e95e-1e95f 1ec71-1ecb4
1ed01-1ed3d 1ee00-1ee03 1ee05-1ee1f 1ee21-1ee22 1ee24-1ee24 1ee27-1ee27 1ee29-1ee32 1ee34-1ee37
1ee39-1ee39 1ee3b-1ee3b 1ee42-1ee42 1ee47-1ee47 1ee49-1ee49 1ee4b-1ee4b 1ee4d-1ee4f 1ee51-1ee52
1ee54-1ee54 1ee57-1ee57 1ee59-1ee59 1ee5b-1ee5b 1ee5d-1ee5d 1ee5f-1ee5f 1ee61-1ee62 1ee64-1ee64
1ee67-1ee6a 1ee6c-1ee72 1ee74-1ee77 1ee79-1ee7c 1ee7e-1ee7e 1ee80-1ee89 1ee8b-1ee9b 1eea1-1eea3
1eea5-1eea9 1eeab-1eebb

complex_context 0e01-0e30 0e32-0e33 0e40-0e46 0e81-0e82 0e84-0e84 0e86-0e8a 0e8c-0ea3 0ea5-0ea5
0ea7-0eb0 0eb2-0eb3 0ebd-0ebd 0ec0-0ec4 0ec6-0ec6 0edc-0edf 1000-102a 103f-103f 1050-1055 105a-105d
1061-1061 1065-1066 106e-1070 1075-1081 108e-108e 1780-17b3 17d7-17d7 17dc-17dc 1950-196d 1970-1974
1980-19ab 19b0-19c9 1a20-1a54 1aa7-1aa7 a9e0-a9e4 a9e6-a9ef a9fa-a9fe aa60-aa76 aa7a-aa7a aa7e-aaaf
aab1-aab1 aab5-aab6 aab9-aabd aac0-aac0 aac2-aac2 aadb-aadd 11700-1171a 11740-11746

virama 094d-094d 09cd-09cd 0a4d-0a4d 0acd-0acd 0b4d-0b4d 0bcd-0bcd 0c4d-0c4d 0ccd-0ccd 0d3b-0d3c
0d4d-0d4d 0dca-0dca 0e3a-0e3a 0eba-0eba 0f84-0f84 1039-103a 1714-1715 1734-1734 17d2-17d2 1a60-1a60
1b44-1b44 1baa-1bab 1bf2-1bf3 2d7f-2d7f a806-a806 a82c-a82c a8c4-a8c4 a953-a953 a9c0-a9c0 aaf6-aaf6
abed-abed 10a3f-10a3f 11046-11046 11070-11070 1107f-1107f 110b9-110b9 11133-11134 111c0-111c0
11235-11235 112ea-112ea 1134d-1134d 11442-11442 114c2-114c2 115bf-115bf 1163f-1163f 116b6-116b6
1172b-1172b 11839-11839 1193d-1193e 119e0-119e0 11a34-11a34 11a47-11a47 11a99-11a99 11c3f-11c3f
11d44-11d45 11d97-11d97 11f41-11f42
