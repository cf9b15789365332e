{
  "ribbon": [
    {"number":1,"ticks":1185,"outcome":"delivered","coins":["shilling","sixpence"],"leans":[{"tick":125,"side":"right"},{"tick":175},{"tick":500,"side":"left"},{"tick":550},{"tick":625,"side":"left"},{"tick":675},{"tick":825,"side":"right"},{"tick":875},{"tick":1000,"side":"left"},{"tick":1050}]},
    {"number":2,"ticks":2079,"outcome":"delivered","coins":["shilling","sixpence"],"leans":[{"tick":250,"side":"left"},{"tick":300},{"tick":850,"side":"right"},{"tick":900},{"tick":1000,"side":"left"},{"tick":1050,"side":"right"},{"tick":1100,"side":"left"},{"tick":1150},{"tick":1500,"side":"left"},{"tick":1550}]},
    {"number":3,"ticks":1912,"outcome":"short","coins":["penny","penny","penny","penny","penny","penny","penny","penny","penny","penny","penny","penny","penny","penny","penny","penny","penny","penny"],"leans":[{"tick":0,"side":"left"},{"tick":150,"side":"right"},{"tick":300,"side":"left"},{"tick":450,"side":"right"},{"tick":600},{"tick":700,"side":"right"},{"tick":800},{"tick":1250,"side":"left"},{"tick":1350}]}
  ],
  "muslin": [
    {"number":1,"ticks":2507,"outcome":"delivered","coins":["penny","penny","penny","penny","penny","penny","penny","penny","penny","penny","penny","penny","penny","penny","penny","halfpenny"],"leans":[{"tick":150,"side":"left"},{"tick":250},{"tick":725,"side":"right"},{"tick":800},{"tick":1300,"side":"right"},{"tick":1375},{"tick":1525,"side":"right"},{"tick":1600},{"tick":1825,"side":"left"},{"tick":1900}]},
    {"number":2,"ticks":3234,"outcome":"late","coins":["shilling","threepence","halfpenny"],"leans":[{"tick":250,"side":"right"},{"tick":300},{"tick":500,"side":"right"},{"tick":550,"side":"left"},{"tick":600,"side":"right"},{"tick":650},{"tick":1200,"side":"left"},{"tick":1250},{"tick":1350,"side":"right"},{"tick":1400,"side":"left"},{"tick":1450,"side":"right"},{"tick":1500},{"tick":1900,"side":"left"},{"tick":1950},{"tick":2500,"side":"right"},{"tick":2550},{"tick":2650,"side":"left"},{"tick":2700,"side":"right"},{"tick":2750,"side":"left"},{"tick":2800}]},
    {"number":3,"ticks":2574,"outcome":"delivered","coins":["penny","penny","penny","penny","penny","penny","penny","penny","penny","penny","penny","penny","penny","penny","penny","halfpenny"],"leans":[{"tick":0,"side":"left"},{"tick":150,"side":"right"},{"tick":300,"side":"left"},{"tick":450,"side":"right"},{"tick":600},{"tick":750,"side":"left"},{"tick":850},{"tick":1350,"side":"left"},{"tick":1450},{"tick":1900,"side":"right"},{"tick":2000}]}
  ],
  "bells": [
    {"number":1,"ticks":1202,"outcome":"delivered","coins":["shilling","sixpence","penny"],"leans":[{"tick":150,"side":"right"},{"tick":175},{"tick":225,"side":"left"},{"tick":275},{"tick":300,"side":"right"},{"tick":350},{"tick":425,"side":"left"},{"tick":525},{"tick":550,"side":"right"},{"tick":600},{"tick":650,"side":"left"},{"tick":700},{"tick":725,"side":"right"},{"tick":775,"side":"left"},{"tick":825},{"tick":875,"side":"right"},{"tick":950},{"tick":1050,"side":"left"},{"tick":1100,"side":"right"},{"tick":1150}]},
    {"number":2,"ticks":3180,"outcome":"late","coins":["shilling","sixpence","penny"],"leans":[{"tick":250,"side":"left"},{"tick":300},{"tick":500,"side":"left"},{"tick":550,"side":"right"},{"tick":600,"side":"left"},{"tick":650},{"tick":1050,"side":"right"},{"tick":1100},{"tick":1200,"side":"right"},{"tick":1250,"side":"left"},{"tick":1300,"side":"right"},{"tick":1350},{"tick":1750,"side":"right"},{"tick":1800},{"tick":1900,"side":"left"},{"tick":1950,"side":"right"},{"tick":2000,"side":"left"},{"tick":2050},{"tick":2450,"side":"left"},{"tick":2500},{"tick":2600,"side":"left"},{"tick":2650,"side":"right"},{"tick":2700,"side":"left"},{"tick":2750},{"tick":3050,"side":"right"},{"tick":3100}]},
    {"number":3,"ticks":2556,"outcome":"short","coins":["penny","penny","penny","penny","penny","penny","penny","penny","penny","penny","penny","penny","penny","penny","penny","penny","penny","penny","penny"],"leans":[{"tick":0,"side":"left"},{"tick":150,"side":"right"},{"tick":300,"side":"left"},{"tick":450,"side":"right"},{"tick":600},{"tick":650,"side":"right"},{"tick":750},{"tick":1350,"side":"right"},{"tick":1450},{"tick":1900,"side":"left"},{"tick":2000},{"tick":2350,"side":"right"},{"tick":2450}]}
  ],
  "mutton": [
    {"number":1,"ticks":1958,"outcome":"delivered","coins":["shilling","sixpence","penny","penny","penny","penny","penny","penny","farthing"],"leans":[{"tick":150,"side":"left"},{"tick":225},{"tick":275,"side":"left"},{"tick":350},{"tick":625,"side":"right"},{"tick":675},{"tick":825,"side":"left"},{"tick":900},{"tick":1050,"side":"right"},{"tick":1125},{"tick":1150,"side":"left"},{"tick":1225},{"tick":1250,"side":"right"},{"tick":1325},{"tick":1400,"side":"left"},{"tick":1450},{"tick":1700,"side":"right"},{"tick":1775}]},
    {"number":2,"ticks":3713,"outcome":"late","coins":["shilling","shilling","farthing"],"leans":[{"tick":250,"side":"right"},{"tick":300},{"tick":500,"side":"right"},{"tick":550,"side":"left"},{"tick":600,"side":"right"},{"tick":650},{"tick":1000,"side":"right"},{"tick":1050,"side":"left"},{"tick":1100,"side":"right"},{"tick":1150},{"tick":1300,"side":"left"},{"tick":1350},{"tick":1400,"side":"left"},{"tick":1450,"side":"right"},{"tick":1500},{"tick":1950,"side":"left"},{"tick":2000},{"tick":2100,"side":"right"},{"tick":2150,"side":"left"},{"tick":2200,"side":"right"},{"tick":2250},{"tick":2450,"side":"right"},{"tick":2500,"side":"left"},{"tick":2550,"side":"right"},{"tick":2600},{"tick":2900,"side":"right"},{"tick":2950},{"tick":3250,"side":"right"},{"tick":3300,"side":"left"},{"tick":3350,"side":"right"},{"tick":3400}]},
    {"number":3,"ticks":2648,"outcome":"short","coins":["threepence","penny","penny","penny","penny","penny","penny","penny","penny","penny","penny","penny","penny","penny","penny","penny","penny","penny","penny","penny","penny","penny","farthing"],"leans":[{"tick":0,"side":"left"},{"tick":150,"side":"right"},{"tick":300,"side":"left"},{"tick":450,"side":"right"},{"tick":600},{"tick":750,"side":"left"},{"tick":850},{"tick":1350,"side":"left"},{"tick":1450},{"tick":1950,"side":"right"},{"tick":2050}]}
  ],
  "rambler": [
    {"number":1,"ticks":2363,"outcome":"delivered","coins":["threepence","threepence","halfpenny","halfpenny","halfpenny","halfpenny","halfpenny","halfpenny","halfpenny","halfpenny","halfpenny","farthing"],"leans":[{"tick":150,"side":"left"},{"tick":225},{"tick":600,"side":"right"},{"tick":650},{"tick":1100,"side":"left"},{"tick":1175},{"tick":1300,"side":"right"},{"tick":1375},{"tick":1525,"side":"left"},{"tick":1600},{"tick":1800,"side":"left"},{"tick":1850},{"tick":1925,"side":"right"},{"tick":1975},{"tick":2075,"side":"left"},{"tick":2150}]},
    {"number":2,"ticks":3448,"outcome":"late","coins":["threepence","threepence","halfpenny","halfpenny","halfpenny","halfpenny","halfpenny","halfpenny","halfpenny","halfpenny","halfpenny","farthing"],"leans":[{"tick":250,"side":"right"},{"tick":300},{"tick":900,"side":"left"},{"tick":1000},{"tick":1550,"side":"right"},{"tick":1600},{"tick":2200,"side":"right"},{"tick":2250},{"tick":2800,"side":"left"},{"tick":2850}]},
    {"number":3,"ticks":3153,"outcome":"short","coins":["halfpenny","halfpenny","halfpenny","halfpenny","halfpenny","halfpenny","halfpenny","halfpenny","halfpenny","halfpenny","farthing","farthing","farthing","farthing","farthing","farthing","farthing","farthing","farthing","farthing","farthing","farthing","farthing","farthing","farthing","farthing","farthing","farthing","farthing","farthing","farthing","farthing","farthing"],"leans":[{"tick":0,"side":"left"},{"tick":100,"side":"right"},{"tick":200,"side":"left"},{"tick":300,"side":"right"},{"tick":400,"side":"left"},{"tick":500,"side":"right"},{"tick":600},{"tick":750,"side":"left"},{"tick":800},{"tick":1350,"side":"right"},{"tick":1400},{"tick":1900,"side":"right"},{"tick":1950},{"tick":2500,"side":"left"},{"tick":2550}]}
  ],
  "remnant": [
    {"number":1,"ticks":2865,"outcome":"delivered","coins":["shilling","sixpence","threepence","penny","penny","penny","penny","penny","penny","halfpenny","farthing"],"leans":[{"tick":150,"side":"right"},{"tick":225},{"tick":400,"side":"left"},{"tick":475},{"tick":625,"side":"left"},{"tick":675},{"tick":700,"side":"left"},{"tick":775},{"tick":825,"side":"right"},{"tick":875},{"tick":1000,"side":"left"},{"tick":1075},{"tick":1300,"side":"left"},{"tick":1375},{"tick":1425,"side":"right"},{"tick":1500},{"tick":1675,"side":"right"},{"tick":1750},{"tick":1950,"side":"left"},{"tick":2025},{"tick":2150,"side":"right"},{"tick":2225},{"tick":2375,"side":"right"},{"tick":2450},{"tick":2500,"side":"left"},{"tick":2575},{"tick":2600,"side":"right"},{"tick":2675}]},
    {"number":2,"ticks":5033,"outcome":"late","coins":["shilling","shilling","threepence","halfpenny","farthing"],"leans":[{"tick":250,"side":"left"},{"tick":300},{"tick":500,"side":"left"},{"tick":550,"side":"right"},{"tick":600,"side":"left"},{"tick":650},{"tick":1050,"side":"right"},{"tick":1100},{"tick":1650,"side":"right"},{"tick":1700},{"tick":2300,"side":"left"},{"tick":2350},{"tick":2550,"side":"left"},{"tick":2600,"side":"right"},{"tick":2650,"side":"left"},{"tick":2700},{"tick":3150,"side":"right"},{"tick":3200,"side":"left"},{"tick":3250,"side":"right"},{"tick":3300},{"tick":3450,"side":"right"},{"tick":3500},{"tick":3550,"side":"left"},{"tick":3600,"side":"right"},{"tick":3650,"side":"left"},{"tick":3700},{"tick":4150,"side":"left"},{"tick":4200},{"tick":4450,"side":"right"},{"tick":4500,"side":"left"},{"tick":4550,"side":"right"},{"tick":4600}]},
    {"number":3,"ticks":3759,"outcome":"short","coins":["sixpence","penny","penny","penny","penny","penny","penny","penny","penny","penny","penny","penny","penny","penny","penny","penny","penny","penny","penny","penny","penny","halfpenny","halfpenny","halfpenny","farthing"],"leans":[{"tick":0,"side":"left"},{"tick":150,"side":"right"},{"tick":300,"side":"left"},{"tick":450,"side":"right"},{"tick":600},{"tick":700,"side":"right"},{"tick":800},{"tick":1300,"side":"right"},{"tick":1350},{"tick":1850,"side":"left"},{"tick":1950},{"tick":2450,"side":"right"},{"tick":2550},{"tick":3050,"side":"left"},{"tick":3150}]}
  ]
}
