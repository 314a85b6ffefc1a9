package main

import (
	"math/rand/v2"

	"tripsampler/sampler"
)

type market struct {
	name        string
	traffic     int     // How busy it is, beside the others.
	typicalFare float64 // In cents.
	opens       float64 // How far through the month its first trip can come.
}

// These are in the order that they open.
var markets = []market{
	{"Grand Harbor", 60_000, 2200, 0},
	{"Eastgate", 25_000, 1500, 0},
	{"Millbrook", 3000, 1100, 0},
	{"Pine Hollow", 20, 800, 0},
	{"Sun Valley", 12_000, 3000, 0.5},
	{"Little Ferry", 50, 700, 0.9},
}

// A feed is a made-up month with this many trips, whose ids count up from 0.
type feed int64

// trip depends only on the id, so workers can split the feed in any way.
func (f feed) trip(id int64) sampler.Trip {
	random := rand.New(rand.NewPCG(uint64(id), uint64(id)))
	market := pickMarket(random, float64(id)/float64(f))
	fare := market.typicalFare * (0.3 + 0.7*random.ExpFloat64())
	if random.IntN(200_000) == 0 {
		fare *= 5000 // A fleet chartered for a conference.
	}
	return sampler.Trip{ID: id, Market: market.name, Fare: int64(fare)}
}

func pickMarket(random *rand.Rand, now float64) market {
	var picked market
	traffic := 0
	for _, market := range markets {
		if market.opens > now {
			break
		}
		traffic += market.traffic
		if random.IntN(traffic) < market.traffic {
			picked = market
		}
	}
	return picked
}
