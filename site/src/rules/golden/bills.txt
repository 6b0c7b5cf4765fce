1: flamingo teapot archer
2: teapot concertina pretzel archer
3: teapot magistrate flamingo concertina pretzel
4: concertina owl archer limbo flamingo
5: scorpion pretzel magistrate concertina limbo teapot
6: teapot bat limbo owl flamingo
7: flamingo bat magistrate owl limbo teapot archer
8: concertina teapot pretzel scorpion magistrate flamingo, waistcoat
9: scorpion pretzel flamingo owl magistrate bat, waistcoat, strongman(owl magistrate)
10: magistrate scorpion pretzel limbo concertina bat, waistcoat, fortune_teller(concertina bat), clown(bat limbo)
11: owl teapot bat pretzel concertina limbo flamingo, waistcoat, knife_thrower(pretzel concertina), fortune_teller(flamingo limbo), lion_tamer(bat flamingo)
12: magistrate scorpion limbo archer pretzel concertina bat owl, waistcoat, knife_thrower(archer pretzel), fortune_teller(concertina pretzel), clown(owl concertina)
13: pretzel magistrate concertina owl limbo flamingo archer
14: scorpion magistrate bat pretzel limbo concertina teapot archer, waistcoat, knife_thrower(concertina teapot), clown(teapot limbo), lion_tamer(concertina bat)
15: magistrate flamingo teapot archer scorpion owl
16: bat teapot owl archer concertina flamingo pretzel, waistcoat, clown(archer flamingo)
17: owl flamingo scorpion pretzel bat limbo archer teapot
18: teapot scorpion bat flamingo archer limbo, waistcoat, lion_tamer(bat limbo)
19: scorpion flamingo archer owl limbo pretzel magistrate
20: magistrate flamingo teapot limbo scorpion pretzel owl concertina, waistcoat, clown(pretzel limbo)
21: owl concertina scorpion limbo teapot archer
22: limbo magistrate owl bat scorpion teapot pretzel, waistcoat, lion_tamer(bat limbo)
23: flamingo owl archer teapot pretzel bat limbo magistrate
24: owl teapot pretzel magistrate bat limbo, waistcoat, clown(pretzel owl)
25: concertina archer flamingo teapot magistrate owl scorpion
26: pretzel limbo archer flamingo owl scorpion bat teapot, waistcoat, knife_thrower(limbo archer)
27: pretzel limbo magistrate archer flamingo teapot
28: magistrate owl teapot concertina pretzel scorpion bat, waistcoat, clown(scorpion concertina)
29: bat teapot scorpion pretzel magistrate flamingo concertina limbo
30: owl pretzel flamingo concertina bat limbo, waistcoat, lion_tamer(limbo flamingo)
31: scorpion limbo teapot magistrate bat owl concertina
32: magistrate flamingo teapot pretzel archer limbo scorpion bat, waistcoat, knife_thrower(magistrate flamingo), fortune_teller(teapot flamingo), clown(pretzel limbo)
33: concertina magistrate pretzel limbo flamingo owl
34: flamingo bat scorpion concertina owl magistrate archer, waistcoat, clown(owl archer)
35: flamingo bat magistrate scorpion teapot concertina owl pretzel
36: magistrate bat owl archer limbo scorpion, waistcoat, fortune_teller(scorpion limbo)
37: teapot concertina archer flamingo owl pretzel bat
38: flamingo scorpion owl teapot archer concertina bat limbo, waistcoat, lion_tamer(owl concertina)
39: owl limbo teapot scorpion pretzel magistrate
40: owl pretzel teapot concertina magistrate flamingo limbo, waistcoat, knife_thrower(concertina magistrate)
41: scorpion teapot magistrate owl pretzel flamingo concertina bat
42: scorpion concertina teapot owl pretzel magistrate, waistcoat, clown(magistrate owl)
43: limbo bat scorpion archer flamingo magistrate teapot
44: concertina scorpion owl limbo archer pretzel bat flamingo, waistcoat, lion_tamer(bat limbo)
45: teapot owl archer scorpion magistrate concertina
46: teapot bat limbo concertina owl flamingo scorpion, waistcoat, lion_tamer(flamingo limbo)
47: bat scorpion concertina owl teapot pretzel magistrate flamingo
48: owl limbo flamingo teapot pretzel bat, waistcoat, fortune_teller(limbo owl)
49: teapot owl concertina scorpion pretzel magistrate archer
50: magistrate scorpion limbo archer pretzel concertina bat owl, waistcoat, knife_thrower(archer pretzel), fortune_teller(concertina pretzel), clown(owl concertina)
51: archer scorpion magistrate owl limbo bat
52: limbo owl pretzel magistrate bat scorpion archer, waistcoat, clown(limbo pretzel)
53: bat teapot owl limbo flamingo magistrate pretzel scorpion
54: limbo flamingo owl bat teapot pretzel, waistcoat, knife_thrower(limbo flamingo)
55: archer flamingo bat owl scorpion magistrate limbo
56: limbo magistrate owl bat teapot scorpion archer pretzel, waistcoat, clown(owl limbo)
57: pretzel concertina teapot scorpion flamingo bat
58: flamingo scorpion owl teapot concertina limbo bat, waistcoat, clown(concertina owl)
59: archer owl pretzel scorpion concertina flamingo bat teapot
60: flamingo magistrate archer owl limbo teapot, waistcoat, clown(owl magistrate), lion_tamer(archer teapot)
61: bat limbo concertina flamingo scorpion pretzel owl
62: magistrate flamingo concertina limbo bat teapot owl pretzel, waistcoat, fortune_teller(magistrate flamingo), clown(teapot limbo), lion_tamer(magistrate limbo)
63: magistrate concertina teapot scorpion flamingo bat
64: magistrate owl limbo archer pretzel bat flamingo, waistcoat, clown(bat archer)
65: bat owl pretzel archer scorpion magistrate concertina teapot
66: teapot concertina archer limbo flamingo bat, waistcoat, knife_thrower(concertina archer), clown(limbo bat)
67: limbo concertina archer flamingo teapot pretzel bat
68: teapot owl scorpion bat limbo archer magistrate pretzel, waistcoat, clown(pretzel archer), lion_tamer(archer scorpion)
69: pretzel owl concertina magistrate flamingo archer
70: magistrate limbo flamingo scorpion archer concertina owl, waistcoat, lion_tamer(concertina flamingo)
71: archer owl pretzel magistrate flamingo limbo teapot scorpion
72: pretzel magistrate flamingo scorpion concertina limbo, waistcoat, knife_thrower(scorpion concertina), lion_tamer(pretzel scorpion)
73: bat teapot owl scorpion limbo flamingo pretzel
74: pretzel scorpion limbo archer owl teapot bat concertina, waistcoat, clown(pretzel limbo)
75: concertina scorpion pretzel limbo magistrate bat
76: limbo owl flamingo teapot magistrate pretzel scorpion, waistcoat, clown(magistrate scorpion)
77: owl bat pretzel limbo scorpion concertina teapot magistrate
78: scorpion limbo archer flamingo concertina owl, waistcoat, knife_thrower(flamingo concertina), clown(archer concertina)
79: pretzel owl teapot bat magistrate flamingo archer
80: flamingo limbo archer concertina teapot owl pretzel scorpion, waistcoat, knife_thrower(flamingo limbo), fortune_teller(teapot concertina)
81: flamingo bat limbo magistrate teapot owl
82: teapot bat limbo flamingo concertina owl archer, waistcoat, clown(archer concertina)
83: concertina owl scorpion flamingo magistrate pretzel archer teapot
84: magistrate concertina limbo pretzel flamingo owl, waistcoat, knife_thrower(magistrate concertina), clown(owl pretzel)
85: magistrate limbo flamingo scorpion archer concertina pretzel
86: flamingo pretzel archer owl concertina teapot bat limbo, waistcoat, knife_thrower(flamingo pretzel)
87: limbo scorpion teapot pretzel flamingo archer
88: scorpion bat owl flamingo limbo concertina magistrate, waistcoat, knife_thrower(concertina magistrate)
89: teapot archer limbo scorpion bat concertina owl magistrate
90: scorpion archer flamingo pretzel limbo teapot, waistcoat, clown(pretzel teapot)
91: owl flamingo magistrate scorpion concertina teapot pretzel
92: scorpion flamingo magistrate bat limbo owl concertina teapot, waistcoat, clown(scorpion magistrate)
93: pretzel concertina scorpion archer limbo flamingo
94: archer scorpion pretzel owl limbo concertina bat, waistcoat, clown(concertina owl)
95: owl teapot pretzel scorpion magistrate bat concertina flamingo
96: teapot concertina magistrate scorpion owl flamingo, waistcoat, clown(magistrate teapot)
97: flamingo teapot owl scorpion limbo magistrate bat
98: scorpion owl pretzel bat concertina limbo flamingo archer, waistcoat, fortune_teller(limbo flamingo), lion_tamer(bat flamingo)
99: teapot scorpion limbo pretzel bat concertina
100: owl teapot flamingo magistrate limbo archer pretzel, waistcoat, clown(limbo flamingo)
101: owl concertina magistrate bat limbo archer flamingo teapot
102: pretzel archer flamingo limbo scorpion bat, waistcoat, lion_tamer(flamingo bat)
103: archer concertina owl flamingo pretzel scorpion limbo
104: scorpion magistrate concertina teapot flamingo limbo owl bat, waistcoat, knife_thrower(limbo owl), fortune_teller(limbo flamingo), clown(teapot magistrate)
105: flamingo bat teapot scorpion pretzel archer
106: limbo flamingo bat scorpion owl archer magistrate, waistcoat, knife_thrower(owl archer), clown(limbo bat)
107: bat scorpion archer pretzel teapot concertina flamingo limbo
108: archer concertina owl bat pretzel teapot, waistcoat, clown(concertina bat)
109: scorpion concertina bat owl magistrate flamingo limbo
110: teapot archer pretzel bat concertina limbo magistrate scorpion, waistcoat, clown(bat limbo)
111: scorpion bat limbo magistrate flamingo concertina
112: scorpion limbo bat flamingo archer concertina pretzel, waistcoat, fortune_teller(concertina archer), clown(archer bat)
113: limbo flamingo archer teapot bat scorpion owl pretzel
114: owl scorpion concertina flamingo teapot pretzel, waistcoat, clown(scorpion flamingo)
115: bat owl archer limbo scorpion flamingo concertina
116: pretzel scorpion concertina magistrate flamingo limbo owl teapot, waistcoat, clown(concertina pretzel)
117: flamingo archer teapot bat concertina owl
118: archer scorpion flamingo teapot pretzel concertina limbo, waistcoat, knife_thrower(concertina limbo), clown(concertina teapot)
119: concertina magistrate flamingo teapot archer scorpion owl bat
120: bat magistrate concertina owl scorpion archer, waistcoat, strongman(magistrate concertina)
121: pretzel limbo bat owl concertina archer teapot
122: magistrate bat teapot flamingo archer concertina pretzel scorpion, waistcoat, knife_thrower(concertina pretzel)
123: teapot bat limbo archer magistrate owl
124: concertina owl magistrate flamingo pretzel scorpion bat, waistcoat, clown(pretzel magistrate)
125: flamingo scorpion limbo concertina archer magistrate owl teapot
126: magistrate archer owl limbo flamingo pretzel, waistcoat, lion_tamer(magistrate limbo)
127: magistrate limbo owl teapot scorpion bat pretzel
128: limbo flamingo bat owl archer teapot magistrate scorpion, waistcoat, fortune_teller(flamingo bat), clown(magistrate archer)
129: scorpion flamingo magistrate pretzel limbo teapot
130: teapot bat magistrate archer owl pretzel flamingo, waistcoat, clown(pretzel archer)
131: magistrate teapot scorpion bat owl concertina pretzel archer
132: concertina teapot magistrate pretzel bat scorpion, waistcoat, clown(magistrate concertina)
133: pretzel archer teapot concertina owl scorpion limbo
134: limbo magistrate scorpion concertina owl archer flamingo pretzel, waistcoat, knife_thrower(limbo magistrate)
135: concertina magistrate scorpion bat flamingo pretzel
136: scorpion archer owl magistrate concertina bat limbo, waistcoat, lion_tamer(magistrate limbo)
137: magistrate bat limbo concertina owl archer flamingo pretzel
138: limbo teapot scorpion concertina magistrate owl, waistcoat, clown(owl concertina), lion_tamer(concertina limbo)
139: archer scorpion concertina magistrate bat teapot owl
140: teapot bat magistrate concertina flamingo pretzel scorpion archer, waistcoat, fortune_teller(pretzel scorpion), clown(teapot magistrate), lion_tamer(bat flamingo)
141: teapot pretzel magistrate scorpion archer flamingo
142: pretzel owl teapot limbo concertina flamingo scorpion, waistcoat, knife_thrower(limbo concertina), clown(pretzel teapot)
143: owl concertina magistrate bat flamingo teapot limbo pretzel
144: scorpion concertina limbo owl pretzel flamingo, waistcoat, knife_thrower(concertina limbo)
145: teapot flamingo archer concertina pretzel scorpion limbo
146: flamingo pretzel limbo owl concertina scorpion archer teapot, waistcoat, knife_thrower(flamingo pretzel), clown(limbo flamingo)
147: flamingo scorpion pretzel magistrate archer teapot
148: limbo flamingo owl pretzel scorpion magistrate concertina, waistcoat, knife_thrower(scorpion magistrate)
149: limbo scorpion flamingo magistrate teapot archer pretzel bat
150: scorpion archer pretzel limbo bat magistrate, waistcoat, lion_tamer(magistrate pretzel)
1000: scorpion teapot owl magistrate limbo pretzel flamingo, waistcoat, clown(flamingo limbo)
65537: scorpion limbo magistrate flamingo archer owl pretzel teapot
4000000000: owl archer pretzel limbo scorpion flamingo concertina, waistcoat, knife_thrower(scorpion flamingo), lion_tamer(flamingo pretzel)
9007199254740993: magistrate owl archer limbo flamingo scorpion
9223372036854775805: scorpion teapot limbo flamingo magistrate pretzel owl archer
9223372036854775806: concertina archer owl magistrate teapot flamingo, waistcoat, fortune_teller(magistrate owl), clown(owl concertina)
