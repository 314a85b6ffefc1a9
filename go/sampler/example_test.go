package sampler_test

import (
	"fmt"
	"log"

	"tripsampler/sampler"
)

func Example() {
	s, err := sampler.New(sampler.Settings{Size: 4, Guaranteed: 1, Seed: 7})
	if err != nil {
		log.Fatal(err)
	}
	defer s.Free()

	for _, trip := range []sampler.Trip{
		{ID: 1, Market: "metro", Fare: 1200},
		{ID: 2, Market: "metro", Fare: 95000},
		{ID: 3, Market: "metro", Fare: 1800},
		{ID: 4, Market: "metro", Fare: 2500},
		{ID: 5, Market: "village", Fare: 400},
		{ID: 6, Market: "metro", Fare: 901},
	} {
		if err := s.Push(trip); err != nil {
			log.Fatal(err)
		}
	}

	rows, err := s.ClosePeriod()
	if err != nil {
		log.Fatal(err)
	}
	for _, row := range rows {
		fmt.Println(row.ID, row.Market, row.Fare, row.Weight)
	}
	// Output:
	// 2 metro 95000 95000
	// 4 metro 2500 3201
	// 3 metro 1800 3200
	// 5 village 400 400
}
