package sampler_test

import (
	"fmt"
	"log"

	"tripsampler/sampler"
)

func Example() {
	s, err := sampler.New(sampler.Settings{Size: 4, Guaranteed: 1, Seed: 7})
	if err != nil {
		log.Fatal(err)
	}
	defer s.Free()

	for _, trip := range []sampler.Trip{
		{ID: 1, Market: "metro", Fare: 1200},
		{ID: 2, Market: "metro", Fare: 95000},
		{ID: 3, Market: "metro", Fare: 1800},
		{ID: 4, Market: "metro", Fare: 2500},
		{ID: 5, Market: "village", Fare: 400},
		{ID: 6, Market: "metro", Fare: 901},
	} {
		if err := s.Push(trip); err != nil {
			log.Fatal(err)
		}
	}

	rows, err := s.ClosePeriod()
	if err != nil {
		log.Fatal(err)
	}
	for _, row := range rows {
		fmt.Println(row.ID, row.Market, row.Fare, row.Weight)
	}
	// Output:
	// 2 metro 95000 95000
	// 4 metro 2500 3201
	// 3 metro 1800 3200
	// 5 village 400 400
}

func ExampleEstimate() {
	table := []sampler.Row{
		{Trip: sampler.Trip{ID: 1, Market: "metro", Fare: 1000}, Weight: 4000},
		{Trip: sampler.Trip{ID: 2, Market: "metro", Fare: 2000}, Weight: 4000},
		{Trip: sampler.Trip{ID: 3, Market: "metro", Fare: 3000}, Weight: 4001},
		{Trip: sampler.Trip{ID: 4, Market: "metro", Fare: 90000}, Weight: 90000},
		{Trip: sampler.Trip{ID: 5, Market: "ferry", Fare: 500}, Weight: 500},
		{Trip: sampler.Trip{ID: 6, Market: "ferry", Fare: 0}, Weight: 0},
	}

	// A value of 1 counts paid trips.
	var rows []sampler.ValuedRow
	for _, row := range table {
		rows = append(rows, sampler.ValuedRow{Row: row, Group: row.Market, Value: 1})
	}
	trips, err := sampler.Estimate(rows)
	if err != nil {
		log.Fatal(err)
	}
	for _, group := range trips.Groups {
		fmt.Println(group.Name, group.Estimate, "±", group.Margin, "rough:", group.Rough)
	}
	fmt.Println("in all", trips.Whole.Estimate, "±", trips.Whole.Margin, "rough:", trips.Whole.Rough)
	// Output:
	// ferry 1 ± 0 rough: false
	// metro 8 ± 4 rough: true
	// in all 9 ± 4 rough: true
}
