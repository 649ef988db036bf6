# A made-up group, with each thing that the chart can show.
title: Meridian Hotels: group structure
parent: Meridian Hotels plc
threshold: 50%

company: Meridian Hotels plc | England
company: Meridian UK Holdings Ltd | England
company: Meridian Europe BV | Netherlands
company: Meridian Asia Pte Ltd | Singapore
holding: Meridian Hotels plc | Meridian UK Holdings Ltd | 100%
holding: Meridian Hotels plc | Meridian Europe BV | 80%
holding: Meridian Hotels plc | Meridian Asia Pte Ltd | 60%

# These five are alike, so they fold into a stack. The Edinburgh company is Scottish.
hotel: Meridian Bath Ltd | England
hotel: Meridian Bristol Ltd | England
hotel: Meridian Leeds Ltd | England
hotel: Meridian Oxford Ltd | England
hotel: Meridian York Ltd | England
hotel: Meridian Edinburgh Ltd | Scotland
holding: Meridian UK Holdings Ltd | Meridian Bath Ltd | 100%
holding: Meridian UK Holdings Ltd | Meridian Bristol Ltd | 100%
holding: Meridian UK Holdings Ltd | Meridian Leeds Ltd | 100%
holding: Meridian UK Holdings Ltd | Meridian Oxford Ltd | 100%
holding: Meridian UK Holdings Ltd | Meridian York Ltd | 100%
holding: Meridian UK Holdings Ltd | Meridian Edinburgh Ltd | 100%

# Neither holder has a majority, but together they do.
company: Channel Resorts Ltd | Jersey
hotel: Hôtel du Port SAS | France
holding: Meridian UK Holdings Ltd | Channel Resorts Ltd | 1/3
holding: Meridian Europe BV | Channel Resorts Ltd | 1/3
holding: Channel Resorts Ltd | Hôtel du Port SAS | 90%
holding: Meridian Europe BV | Hôtel du Port SAS | 10%

# Most of the shares, but the family has kept the votes.
company: Familie Brandt Stiftung | Austria
company: Alpenhof Hotels GmbH | Austria
hotel: Alpenhof Kitzbühel GmbH | Austria
hotel: Alpenhof Lech GmbH | Austria
holding: Meridian Europe BV | Alpenhof Hotels GmbH | 70% | 40%
holding: Familie Brandt Stiftung | Alpenhof Hotels GmbH | 30% | 60%
holding: Alpenhof Hotels GmbH | Alpenhof Kitzbühel GmbH | 100%
holding: Alpenhof Hotels GmbH | Alpenhof Lech GmbH | 100%

# Control passes down the chain while the stake thins out.
company: Meridian Siam Co Ltd | Thailand
hotel: Siam Krabi Co Ltd | Thailand
hotel: Siam Phuket Co Ltd | Thailand
hotel: Siam Samui Co Ltd | Thailand
holding: Meridian Asia Pte Ltd | Meridian Siam Co Ltd | 49% | 75%
holding: Meridian Siam Co Ltd | Siam Krabi Co Ltd | 100%
holding: Meridian Siam Co Ltd | Siam Phuket Co Ltd | 100%
holding: Meridian Siam Co Ltd | Siam Samui Co Ltd | 100%

# An even joint venture, which neither side controls.
company: Sakura Estates KK | Japan
company: Meridian Sakura KK | Japan
hotel: Kyoto Garden Hotel KK | Japan
holding: Meridian Asia Pte Ltd | Meridian Sakura KK | 50%
holding: Sakura Estates KK | Meridian Sakura KK | 50%
holding: Meridian Sakura KK | Kyoto Garden Hotel KK | 100%
