module tripsampler

go 1.25
